.statements, .ledger { display: grid; grid-template-columns: minmax(0, 1fr); gap: 0.5rem }
.statements { gap: 0.875rem; margin-top: 0.75rem }
h2 { margin: 0; font-size: 1.25rem }
.ledger > * { margin: 0 }
.ledger h3 { flex-basis: 8rem }

.waiting { padding: 0.5rem 1rem; border-radius: 12px; background: var(--tone-soft) }
.waiting h4 { margin: 0 0 0.25rem; font-size: 0.875rem }
.waiting ul { margin: 0; padding: 0; list-style: none }
.waiting li { display: flex; justify-content: space-between }

.issued li { flex-wrap: wrap; justify-content: end; gap: 0.25rem 0.75rem }
.what { flex: 1 1 11rem }
@media (max-width: 30rem) { .what { flex-basis: 100% } }
.billed { color: var(--tone-text); white-space: nowrap }
.more { justify-self: start }
