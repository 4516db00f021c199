.absence { border: 1px solid var(--amber); background: var(--warning-soft) }
