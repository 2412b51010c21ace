section { outline: none }
.cards { display: grid; grid-template-columns: repeat(auto-fill, minmax(min(20rem, 100%), 1fr)); align-items: start; gap: 1.1rem }
footer { margin: 0; padding-top: 0.85rem; border-top: 1px solid var(--border) }
