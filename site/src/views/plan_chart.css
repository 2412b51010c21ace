.card { --gap: 1.25rem; --hatching: repeating-linear-gradient(135deg, var(--accent) 0 2px, transparent 2px 8px) }

.busy-months { display: flex; flex-wrap: wrap; align-items: center; gap: 0.3rem }
.busy-months span { margin-inline-end: 0.5rem }
.busy-months button { min-width: 3rem }
.busy-months [aria-pressed="true"] { background: var(--foreground); color: var(--background) }

.months { display: grid; grid-template-columns: repeat(auto-fit, minmax(5.3rem, 1fr)); gap: 1.5rem 0; margin: 0; padding: 0 }
.month { display: flex; flex-direction: column; margin: 0; text-align: center }

.plot { display: flex; flex-direction: column; align-items: center; justify-content: end; height: 7.5rem; border-bottom: 1px solid var(--input) }
.plot div { width: 2.9rem; transition: height 0.4s ease-out }
.busy .plot { background: var(--hatching) }
.logged { background: var(--earned) }
.on-subject { background: var(--needed) }
.on-anything { background: var(--needed-soft) }

.when { margin-top: 0.4rem; color: var(--muted-foreground); font-size: 0.8rem }
strong { font: 700 1.25rem var(--font-heading) }
.busy strong { color: var(--muted-foreground); font-style: italic; font-weight: 400 }

.details { display: grid; padding: 0.15rem; color: var(--muted-foreground); font-size: 0.75rem; overflow-wrap: anywhere }
.deadline { margin-top: 0.35rem; padding: 0.25rem; border-radius: 0.3rem; background: var(--selected); color: var(--primary-text); font-weight: 600 }
.deadline :global(svg) { display: inline; margin-inline-end: 0.2rem; vertical-align: -0.2em }

footer { justify-content: start; margin: 0; gap: 0.4rem 1.1rem; color: var(--muted-foreground); font-size: 0.8rem }
i { display: inline-block; width: 0.7rem; height: 0.7rem; margin-inline-end: 0.35rem; border-radius: 2px }

@media (max-width: 40rem) {
  .busy-months { display: grid; grid-template-columns: repeat(6, 1fr) }
  .busy-months span { grid-column: 1 / -1 }
  .busy-months button { min-width: 0; padding-inline: 0 }
  .months { grid-template-columns: repeat(4, minmax(0, 1fr)) }
  .plot { height: 4rem }
}
