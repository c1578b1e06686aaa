/* This only listens for the focus, and takes no part in the layout. */
.editable { display: contents }
