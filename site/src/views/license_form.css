fieldset { outline: none }
.minimum { display: grid; grid-template-columns: minmax(0, 1fr) 5.5rem auto; gap: 0.5rem }
.add { justify-self: start }
