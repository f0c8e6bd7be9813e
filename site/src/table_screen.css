.summary { display: flex; flex-wrap: wrap; gap: 1.5rem 3rem; align-items: start }
.summary > .stack { flex: 1 1 24rem; min-width: 0 }

.seat-counts { --drawing-size: clamp(7rem, 30vw, 11rem); display: flex; flex: 0 1 28rem; gap: 1.25rem; align-items: center }
.legend { display: grid; flex: 1; gap: 0.5rem; margin: 0 }
.legend div { display: flex; gap: 0.5rem; align-items: center }
.legend dt { flex: 1; margin: 0; color: inherit; font-weight: 400 }
.legend dd { margin: 0; font-weight: 700 }
.legend div::before { content: ""; flex: none; box-sizing: border-box; width: 0.95rem; height: 0.95rem; border-radius: 50%; print-color-adjust: exact }
.taken::before { background: var(--primary) }
.held::before { border: 1.5px dashed var(--copper); background: var(--copper-wash) }
.free::before { border: 1.5px solid var(--muted-foreground) }

@media print { .actions { display: none } }
