.cards { display: grid; gap: 1rem; grid-template-columns: repeat(auto-fill, minmax(min(100%, 21rem), 1fr)) }

.session-card { position: relative; display: flex; gap: 0.75rem; align-items: center; margin: 0 }
.session-card:hover, .session-card:focus-within { border-color: var(--primary) }
.words { display: flex; flex: 1; flex-direction: column; align-self: stretch; align-items: start; gap: 0.35rem; min-width: 0 }
.words > :global(.badge) { margin-top: auto; white-space: normal }

h3 { margin: 0 0 0.2rem; font: 700 1.3rem/1.2 var(--font-heading) }
h3 a { color: inherit; text-decoration: none }

/* The title's link covers the whole card. */
h3 a::after { content: ""; position: absolute; inset: 0 }

.fact, .overlap { margin: 0; display: flex; gap: 0.4rem; color: var(--muted-foreground); font-size: 0.875rem }
.overlap { color: var(--copper) }
:is(.fact, .overlap) :global(svg) { flex: none; margin-top: 0.2em }
.fact + .fact { margin-bottom: 0.6rem }

.words > .why-waiting { margin: 0; color: var(--muted-foreground); font-size: 0.875rem }
