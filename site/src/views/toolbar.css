@media print {
  .toolbar { display: none }
}
