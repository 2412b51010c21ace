.ledger { width: min(54rem, 100vw - 1.5rem); max-width: none }
.ledger > :global(*) { flex: none }
header { flex-wrap: nowrap; align-items: start; overflow-wrap: anywhere }

.course { display: grid; overflow-wrap: anywhere }
.course small { color: var(--muted-foreground); font-weight: 400 }

@media print {
  button { display: none }
}
