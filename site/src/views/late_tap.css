.open { height: 2.5rem; border: 1px solid var(--border); border-radius: 14px; background: var(--card) }
.open:hover { border-color: var(--input) }

.when { display: grid; grid-template-columns: minmax(5rem, 1fr) auto; align-items: end; gap: 0.25rem 0.75rem }
.began { grid-column: 1 / -1; min-height: 1lh; color: var(--muted-foreground) }
