aside { margin-top: 1rem; padding: 0.5rem 0.6rem 0.5rem 1rem; border-radius: var(--radius); background: var(--selected); font-size: 0.9rem }
aside button:not(.ghost) { background: var(--card) }
