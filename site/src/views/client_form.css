.field { display: grid; gap: 0.375rem }
.field > span, .colors > span { font-weight: 500 }
.field > * { margin-block: 0 }
small { color: var(--muted-foreground) }

/* The list of well-known zones scrolls, so that it doesn't cover Save. */
.field :global([role="listbox"]) { max-height: min(16.5rem, var(--available-height, 100vh)) }
.no-match { display: block; padding: 0.375rem 0.5rem }
.choice { display: flex; flex: 1; justify-content: space-between; gap: 1rem }

.pair { display: grid; grid-template-columns: repeat(2, minmax(0, 1fr)); align-items: end; gap: 0.375rem 0.75rem }
.pair small { grid-column: 1 / -1 }

.colors { display: flex; flex-wrap: wrap; align-items: center; gap: 0.375rem 0.625rem }
.colors > span { flex: 1 }
.swatch { width: 1.75rem; height: 1.75rem; min-height: 0; padding: 0; border-radius: 50%; background: var(--tone) }
.swatch[aria-pressed="true"] { box-shadow: 0 0 0 2px var(--popover), 0 0 0 4px var(--tone) }

/* On a small phone the colors take a line of their own. */
@media (max-width: 23rem) {
  .colors > span { flex-basis: 100% }
}

.job { display: flex; align-items: center; gap: 0.75rem }
.job > input { flex: 1; min-width: 0 }
.more { justify-self: start }
