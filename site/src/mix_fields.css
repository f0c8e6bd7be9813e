h3 { margin: 0.25rem 0 -0.5rem }
.ages { display: grid; gap: 0.75rem; grid-template-columns: repeat(4, minmax(0, 1fr)) }
.ages :global(input) { width: 100%; min-width: 0 }

.district { display: grid; gap: 0.5rem; grid-template-columns: 1fr auto; align-items: start }
.district + .district { margin-top: -0.5rem }
.district :global(label) { display: flex; justify-content: space-between; align-items: center }
.district :global(input) { flex: none; width: 5.5rem; min-width: 0 }
.alert { margin: 0 }
