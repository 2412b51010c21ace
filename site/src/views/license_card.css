.license { display: flex; flex-direction: column; gap: 1rem; padding: 1.25rem; overflow-wrap: anywhere }
small { color: var(--muted-foreground) }

header { display: grid; grid-template-columns: 1fr auto; align-items: start; gap: 0.1rem 0.5rem }
header small { grid-column: 1 / -1 }
h3 { font-size: 1.2rem }

.remaining { display: flex; flex-wrap: wrap; align-items: baseline; justify-content: space-between; gap: 0 0.75rem }
.remaining strong { font: 700 1.85rem / 1.1 var(--font-heading) }

ul { display: grid; gap: 0.75rem; margin: 0; padding: 0 }
.subject { display: grid; grid-template-columns: auto 1fr auto; align-items: baseline; gap: 0.25rem 0.5rem; margin: 0 }
.subject small, .subject b { white-space: nowrap }
.subject b { font-size: 0.85rem; font-weight: 600 }
.subject b :global(svg) { display: inline; margin-inline-end: 0.2rem; vertical-align: -0.2em }
.track { grid-column: 1 / -1; height: 0.45rem; overflow: hidden; border-radius: 1rem; background: var(--needed-soft) }
.fill { height: 100%; background: var(--earned); transition: width 0.5s ease-out }

.notes { display: grid; gap: 0.35rem; color: var(--muted-foreground); font-size: 0.85rem }
.notes p { display: flex; gap: 0.5rem; margin: 0 }
.notes b { color: var(--foreground); font-weight: 600 }
.notes :global(svg) { flex: none; margin-top: 0.15em }
