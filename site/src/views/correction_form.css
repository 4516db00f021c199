.preview { display: grid; align-content: start; gap: 0.25rem; min-height: 6.75rem; padding: 0.75rem 1rem; border-radius: 12px; background: var(--paper) }
.preview p { margin: 0 }
.effect { display: flex; justify-content: space-between; gap: 1rem }
.effect strong { white-space: nowrap }
.issued-day { overflow-wrap: anywhere }
