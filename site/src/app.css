.page { max-width: 76rem; margin-inline: auto; padding: 0 clamp(1rem, 3vw, 2rem) }

header { flex-wrap: nowrap; min-height: 4.25rem; border-bottom: 3px double var(--input) }
main { display: grid; grid-template-columns: minmax(0, 1fr); gap: 2.5rem; padding-block: 1.75rem 3rem }
footer { padding-block: 1.25rem 2rem; border-top: 1px solid var(--border); color: var(--muted-foreground); font-size: 0.85rem }

.wordmark {
  display: flex;
  align-items: center;
  gap: 0.5rem;
  margin-inline-end: auto;
  color: var(--primary-text);
  font: 700 1.3rem var(--font-heading);
  white-space: nowrap;
}
