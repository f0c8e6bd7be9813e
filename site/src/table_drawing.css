.table-drawing { display: block; flex: none; width: var(--drawing-size, 5.5rem); aspect-ratio: 1 }
.top { fill: var(--wood) }
text { font: 600 15px var(--font-heading); fill: var(--foreground); text-anchor: middle; dominant-baseline: central }

.seat { stroke-width: 1; transition: fill 0.4s, stroke 0.4s }
.seat-empty { fill: var(--card); stroke: var(--muted-foreground) }
.seat-taken { fill: var(--primary); stroke: var(--primary) }
.seat-own { fill: var(--own-seat); stroke: var(--own-seat) }
.seat-kept { fill: var(--copper-wash); stroke: var(--copper); stroke-dasharray: 2.4 1.4 }
