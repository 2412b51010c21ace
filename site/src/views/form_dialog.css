.form-dialog { width: min(38rem, 100vw - 1.5rem); max-width: none; margin-top: min(3vh, 1.2rem) }
form { max-width: none }
footer .danger { margin-inline-end: auto }

form :global(.fields) { display: grid; grid-template-columns: repeat(auto-fit, minmax(8.5rem, 1fr)); gap: 0.75rem }
form :global(legend) { font-weight: 600 }
form :global(.hint) { margin: 0; color: var(--muted-foreground); font-size: 0.85rem }
