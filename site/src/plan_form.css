form { max-width: none }
.plan { --column-width: 22rem; --gap: 1.25rem; align-items: start }
.when { display: grid; gap: 0.75rem; grid-template-columns: repeat(auto-fit, minmax(9rem, 1fr)) }
.when :global(input) { width: 100% }
textarea { min-height: 6rem }
