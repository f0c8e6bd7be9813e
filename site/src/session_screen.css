.session { display: grid; gap: 1.5rem 4rem; align-items: start }

/* On a phone the seat comes between the heading and the rest, and here it goes beside both. */
@media (min-width: 52rem) {
  .session { grid-template-columns: minmax(0, 1fr) 23rem; grid-template-rows: auto 1fr }
  .session > :global(aside) { grid-area: 1 / 2 / 3 }
}

h1 { font-size: clamp(1.75rem, 4vw, 2.5rem); line-height: 1.15 }
.description { max-width: 40rem; font-size: 1.05rem; white-space: pre-line }
.description:empty, .promises:empty { display: none }

.facts { display: grid; gap: 0.45rem }
.facts li { display: flex; gap: 0.6rem; margin: 0 }
.facts :global(svg) { flex: none; margin-top: 0.1em; color: var(--copper) }

.promises + .promises { margin-top: -0.5rem }
.promises { display: flex; flex-wrap: wrap; gap: 0.5rem }
.promises li { margin: 0; padding: 0.35rem 0.85rem; border-radius: 2rem; background: var(--wood) }
