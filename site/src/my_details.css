.my-details { max-width: none; margin-block: 1rem; justify-content: space-between; padding: 0.75rem 1rem; border-radius: var(--radius); background: var(--wood) }
