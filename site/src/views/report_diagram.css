svg { display: block; flex: none; width: 100%; height: auto }

text { fill: var(--foreground); font-size: 13px }
.amount { fill: var(--muted-foreground); font-size: 11.5px }
tspan { fill: var(--warning); font-weight: 600 }
.source text { text-anchor: end }
.source rect { fill: var(--foreground) }
.sink text:not(.amount) { font-weight: 600 }

.minimum { fill: var(--earned) }
.elective { fill: light-dark(#7690a8, #8aa4bd) }
.over-cap { fill: var(--destructive) }
.lacking { fill: var(--needed-soft) }

/* Pointing at a course picks out its ribbons. */
path { opacity: 0.4; transition: opacity 0.15s }
svg:has(.source:hover) .source:not(:hover) path { opacity: 0.15 }
.source:hover path { opacity: 0.75 }

/* On a phone its words would be too small to read, and the table says the same. */
@media screen and (max-width: 40rem) {
  svg { display: none }
}
