.log { padding-block: 0.5rem }

.job { display: flex; flex-wrap: wrap; align-items: center; gap: 0 0.6rem; padding-block: 0.25rem; font-weight: 400 }
.job strong { font-weight: 600; overflow-wrap: anywhere }
.parts { flex-basis: 100%; padding-inline-start: 1.075rem; color: var(--tone-text) }
.ask { background: var(--amber); color: var(--on-amber) }
.times { color: var(--muted-foreground) }
