.sheet { display: grid; grid-template-columns: minmax(0, 1fr); gap: 0.75rem }

.billed { color: var(--tone-text) }

.job { display: inline-block; font-size: 0.8125rem; overflow-wrap: anywhere }
.issued-on { display: block; color: var(--muted-foreground); font-size: 0.75rem; font-weight: 400 }
.comparison { flex: 1; color: var(--muted-foreground) }

.by-job h4 { margin: 0.25rem 0; padding: 0.375rem 0.75rem; border-radius: 8px; background: var(--tone-soft); font-size: 0.875rem }
.name { overflow-wrap: anywhere }

/* A month's times need more of a small phone's card than its hours do. */
.by-job :global(td:last-child) { flex: 0 0 3rem }

/* A sheet with no room for six columns leaves out two, and keeps its jobs. They go by their labels,
   since data_table puts no class on a heading. */
@media screen {
  .sheet { container: sheet / inline-size }

  @container sheet (width < 720px) {
    .sheet :global(.days th:is([aria-label="Fragments"], [aria-label="Rounding"])),
    .sheet :global(.days td:is([data-label="Fragments"], [data-label="Rounding"])) { display: none }
    .sheet :global(table) { min-width: 0 }
  }
}
