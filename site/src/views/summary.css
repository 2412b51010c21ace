.summary { display: flex; flex-wrap: wrap; align-items: center; gap: 1.25rem 3rem }

h1 { flex: 1 1 22rem; font-size: clamp(1.65rem, 3vw, 2.3rem); line-height: 1.15; overflow-wrap: anywhere }
em { color: var(--warning); font-style: normal; white-space: nowrap }

dl { display: flex; gap: clamp(0.6rem, 2.5vw, 1.75rem); margin: 0 }
dl div { display: block; padding-inline-start: clamp(0.6rem, 2vw, 1rem); border-inline-start: 1px solid var(--input) }
dt, dd { margin: 0; color: var(--muted-foreground); font-size: 0.85rem }
dt { white-space: nowrap }
dt + dd { color: var(--foreground); font: 700 1.7rem / 1.25 var(--font-heading) }
