.welcome { --drawing-size: 16rem; display: flex; gap: 3rem; align-items: center; justify-content: space-between; padding-block: 1rem 1.5rem }
h1 { max-width: 22em; font-size: clamp(1.75rem, 4vw, 2.75rem); line-height: 1.12 }
ol { display: grid; gap: 0.5rem; max-width: 40rem; margin: 0.5rem 0 0; padding-inline-start: 1.4rem; font-size: 1.05rem }
li::marker { color: var(--copper); font-weight: 700 }
