fieldset { outline: none }
.minimum { display: flex; gap: 0.5rem }
.minimum :global([role="combobox"]) { flex: 1; width: 0 }
.minimum input { width: 5.5rem }
.add, .remove { justify-self: start }
.carry-limit { width: 11rem }
