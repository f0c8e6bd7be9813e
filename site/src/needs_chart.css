header { display: flex; justify-content: space-between; align-items: baseline; gap: 1rem; margin-bottom: 0.5rem }
h3 { margin: 0 }
ul { display: grid; grid-template-columns: auto 1fr auto auto; gap: 0.6rem 0.9rem; align-items: center }
li { display: contents }
.badge { justify-self: end }

.dots { display: flex; flex-wrap: wrap; gap: 0.25rem }
.dots i { width: 0.95rem; height: 0.95rem; border: 1.5px dashed var(--copper); border-radius: 50%; background: var(--copper-wash); print-color-adjust: exact }
.dots .filled { border: 0; background: var(--primary) }
