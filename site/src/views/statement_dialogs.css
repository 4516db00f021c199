:global(dialog.statement) { width: 52rem; max-width: calc(100vw - 1.5rem); padding-bottom: 0 }
form, .contents { grid-template-columns: minmax(0, 1fr) }
h2, p, .jobs { overflow-wrap: anywhere }
h2 { outline: none }
label { max-width: 14rem }

.contents { display: grid; gap: 0.75rem }
.contents > *, form > p { margin: 0 }

/* A long statement leaves its buttons in reach. */
footer { position: sticky; bottom: 0; z-index: 5; padding-block: 0.75rem 1rem; border-top: 1px solid var(--border); background: var(--popover) }
