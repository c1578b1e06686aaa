.cutoffs { margin: 1rem 0 0; padding-left: 1.25rem }
.cutoffs:not(:has(li)) { display: none }
.badge { height: auto; white-space: normal }
.born { display: flex; flex-wrap: wrap; gap: 0.2rem 0.6rem; align-items: center }
