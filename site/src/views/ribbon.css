.ribbon { margin: 0 }

figcaption { margin: 0 0 0.625rem; color: var(--muted-foreground); font-size: 0.8125rem }

.levels { position: relative }
.column { position: absolute; bottom: 0; min-width: 3px; padding-right: 1px }

.block {
  container-type: inline-size;
  display: block;
  width: 100%;
  min-width: 0;
  min-height: 0;
  height: calc(2rem - 2px);
  margin-bottom: 2px;
  border-radius: 5px;
  background: var(--tone);
  color: var(--on-tone);
  cursor: pointer;
  text-align: start;
}

.block:hover { filter: brightness(1.15) }

.block span {
  display: block;
  overflow: hidden;
  padding-inline: 0.4rem;
  font-size: 0.75rem;
  font-weight: 600;
  line-height: calc(2rem - 2px);
  text-overflow: ellipsis;
  white-space: nowrap;
}

@container (max-width: 3.25rem) {
  .block span { display: none }
}

.beneath {
  background: repeating-linear-gradient(135deg, var(--input) 0 1px, transparent 1px 6px);
  opacity: 0.5;
}

.axis { position: relative; height: 1.5rem; overflow: hidden; border-top: 1px solid var(--input) }

.axis span {
  position: absolute;
  padding: 0.2rem 0 0 0.3rem;
  border-left: 1px solid var(--input);
  color: var(--muted-foreground);
  font-size: 0.6875rem;
  white-space: nowrap;
}

.lane { margin-top: 0.625rem }
.lane:has(.midnight) { padding-bottom: 0.875rem }
.lane header { display: flex; flex-wrap: wrap; gap: 0 1.25rem; margin-bottom: 0.25rem; font-size: 0.8125rem }
.lane strong { flex: 1 1 auto; overflow-wrap: anywhere }
.their-day { color: var(--muted-foreground) }
.their-day b { color: var(--foreground); font-weight: 600 }
.their-day .billed { color: var(--tone-text) }

.track { position: relative; height: 1rem; border-radius: 4px; background: var(--tone-soft) }
.part { position: absolute; inset-block: 0; min-width: 2px; border-radius: 3px; background: var(--tone) }

.midnight { position: absolute; inset-block: -3px -1.1rem; width: 2px; margin-left: -1px; background: var(--foreground) }
.midnight span { position: absolute; bottom: -2px; left: 6px; font-size: 0.6875rem; white-space: nowrap }
.midnight.late span { right: 6px; left: auto }

/* A short day after a change of zone has both its midnights here, so the second is named lower. */
.lane:has(.midnight + .midnight) { padding-bottom: 1.875rem }
.midnight + .midnight { bottom: -2.1rem }

@media (max-width: 40rem) {
  .axis span:nth-child(even) { display: none }
  .lane strong { flex-basis: 100% }
}
