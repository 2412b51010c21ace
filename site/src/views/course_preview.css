ul { margin: 0; padding: 0 0.85rem; border-radius: var(--radius); background: var(--muted) }

/* Each row keeps room for its effect, so that the buttons below don't jump as it appears. */
li { display: grid; grid-template: auto minmax(1.3rem, auto) / 1fr auto; align-items: center; column-gap: 0.75rem; margin: 0; padding-block: 0.55rem; overflow-wrap: anywhere }
li + li { border-top: 1px solid var(--border) }

.cycle { grid-column: 1; padding-inline-start: 1.5rem; font-size: 0.9rem }
small + .cycle, small + .cycle + .change { margin-top: 0.35rem }
.change { justify-self: end; font-size: 0.9rem; font-weight: 600 }
.change:not(.success) { color: var(--muted-foreground) }
small { grid-column: 1 / -1; padding-inline-start: 1.5rem; color: var(--muted-foreground) }
mark { padding: 0; background: none; color: var(--primary-text); font-weight: 600 }

@media (max-width: 40rem) {
  .cycle { grid-column: 1 / -1 }
  .cycle + .change, small + .cycle + .change { grid-column: 1 / -1; justify-self: start; margin: 0; padding-inline-start: 1.5rem }
}
