:global(dialog.statement) { width: 52rem; max-width: calc(100vw - 1.5rem) }
:global(dialog.statement), form { grid-template-columns: minmax(0, 1fr) }
h2, p, .jobs { overflow-wrap: anywhere }
label { max-width: 14rem }

.sums { display: flex; flex-wrap: wrap; gap: 0.25rem 1.5rem; margin-block: 0; padding: 0.5rem 1rem; border-radius: 12px; background: var(--paper) }
dt { color: var(--muted-foreground); font-size: 0.75rem; font-weight: 400 }
dd { margin: 0; font-size: 1.2rem; font-weight: 600; white-space: nowrap }

/* The rows scroll, so that a long statement leaves its buttons in reach. */
@media screen {
  :global(dialog.statement .rows) { max-height: 45dvh }
}
