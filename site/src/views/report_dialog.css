.report { width: min(54rem, 100vw - 1.5rem); max-width: none }
.report > :global(*) { flex: none }
header { flex-wrap: nowrap; align-items: start; overflow-wrap: anywhere }

.course { display: grid; overflow-wrap: anywhere }
.course small { color: var(--muted-foreground); font-weight: 400 }
.course .note { color: var(--foreground); font-style: italic }

@media print {
  button { display: none }

  /* Blank space at the end could spill onto a sheet of its own. */
  .report { padding-bottom: 0 }

  /* A dialog only covers the page, whose text would still be in a PDF, and would add sheets. */
  :global(.page > :has(~ .report)), .report ~ :global(*) { display: none }
}
