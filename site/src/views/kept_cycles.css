section { display: grid; gap: 0.5rem; padding-top: 0.85rem; border-top: 1px solid var(--border) }
h4 { margin: 0; color: var(--muted-foreground); font-size: 0.85rem }
ul { display: grid; gap: 0.5rem; margin: 0; padding: 0 }

.kept { display: grid; grid-template-columns: 1fr auto; align-items: baseline; gap: 0.15rem 0.5rem; margin: 0; padding: 0.65rem 0.75rem; border: 1px solid var(--border); border-radius: var(--radius); font-size: 0.9rem }
.kept > :not(span, b) { grid-column: 1 / -1 }
b { font-weight: 600; white-space: nowrap }
small { color: var(--muted-foreground) }
label, .row { margin-top: 0.35rem }
