fieldset { margin: 0; padding: 0; border: 0 }
.ages { display: grid; grid-template-columns: 1fr 1fr; gap: 0.5rem }
.ages label { margin: 0; padding: 0.55rem 0.7rem; border: 1px solid var(--input); border-radius: var(--radius); cursor: pointer; white-space: nowrap }
.ages label:has(:checked) { border-color: var(--primary); background: color-mix(in srgb, var(--primary) 10%, transparent) }
.notice { margin: 0; padding: 0.7rem 0.8rem 0.7rem 1.8rem; border-radius: var(--radius); background: var(--wood); font-size: 0.875rem; line-height: 1.35 }
