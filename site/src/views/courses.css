section { outline: none }

.course { display: grid; padding-block: 0.2rem; overflow-wrap: anywhere }
.course b { font-weight: 600 }
.course small { color: var(--muted-foreground); font-weight: 400 }

.uses { margin: 0; padding: 0.2rem 0; font-size: 0.85rem; list-style: none }
.uses li { margin: 0 }
