.totals { display: flex; flex-wrap: wrap; gap: 0.25rem 1.5rem; margin: 0; padding: 0.5rem 1rem; border-radius: 12px; background: var(--paper) }
dt { color: var(--muted-foreground); font-size: 0.75rem; font-weight: 400 }
dd { margin: 0; font-size: 1.2rem; font-weight: 600; white-space: nowrap }

.tinted { background: var(--tone-soft) }
.tinted .billed { color: var(--tone-text) }
