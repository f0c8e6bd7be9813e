.seat-panel { --drawing-size: 11rem }
.seat-panel > :global(.table-drawing) { margin-inline: auto }
.counts, .verdict { margin: 0; text-align: center }
.verdict h2 { margin: 0 }
.verdict :global(.badge) { margin-bottom: 0.4rem }
.verdict :global(p) { margin: 0.4rem 0 0 }
.seat-panel > :global(button), .seat-panel :global(footer > button) { width: 100%; min-height: 2.75rem }
.seat-panel > :global(a) { text-align: center }
