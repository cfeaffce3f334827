svg { width: 100%; max-width: 24rem; height: auto }
text { fill: var(--muted-foreground); font-size: 11px }
circle { fill: var(--primary); stroke: var(--card); stroke-width: 2 }

.owed { fill: var(--primary); opacity: .25 }
.gained { fill: var(--success); opacity: .16 }
.axis { stroke: var(--border) }
.cost { stroke: var(--muted-foreground); stroke-dasharray: 4 3 }
.savings { stroke: var(--success); stroke-width: 2 }
