:global(dialog.statement) { width: 52rem; max-width: calc(100vw - 1.5rem); padding-bottom: 0 }
form, .contents { grid-template-columns: minmax(0, 1fr) }
h2, p, .jobs { overflow-wrap: anywhere }
h2 { outline: none }
label { max-width: 14rem }

.contents { display: grid; gap: 0.75rem }
.contents > *, form > p { margin: 0 }
.sums { display: flex; flex-wrap: wrap; gap: 0.25rem 1.5rem; padding: 0.5rem 1rem; border-radius: 12px; background: var(--paper) }
dt { color: var(--muted-foreground); font-size: 0.75rem; font-weight: 400 }
dd { margin: 0; font-size: 1.2rem; font-weight: 600; white-space: nowrap }

/* A long statement leaves its buttons in reach. */
footer { position: sticky; bottom: 0; z-index: 5; padding-block: 0.75rem 1rem; border-top: 1px solid var(--border); background: var(--popover) }

@media print {
  footer { display: none }
}
