.welcome { display: flex; flex-wrap: wrap; align-items: center; gap: 3rem 5rem; padding-block: clamp(0rem, 4vw, 3.5rem) }
.stack { --gap: 1.4rem; flex: 3 1 24rem }

h1 { font-size: clamp(2.1rem, 5vw, 3.4rem); line-height: 1.08 }
.lead { max-width: 34rem; color: var(--muted-foreground); font-size: 1.2rem }
ol { display: grid; gap: 0.5rem; margin: 0; font-size: 1rem }
li::marker { color: var(--primary-text); font-weight: 700 }
button { min-height: 2.75rem; padding-inline: 1.25rem }

figure { flex: 2 1 19rem; max-width: 27rem; margin: 0 }
figcaption { margin-top: 0.6rem; color: var(--muted-foreground); font-size: 0.85rem; text-align: center }
