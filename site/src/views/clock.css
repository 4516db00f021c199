.face {
  position: relative;
  display: grid;
  grid-template-columns: minmax(0, 1fr);
  gap: 0.75rem;
  padding: 1.125rem 1.25rem;
  border-radius: 20px;
  background: var(--tone) linear-gradient(150deg, transparent 30%, #00000024);
  color: var(--on-tone);
  box-shadow: 0 6px 14px -6px #0006;
  transition: background-color 0.25s;
}

.face :focus-visible { outline: 2px solid var(--on-tone); outline-offset: 2px }

header { display: flex; justify-content: space-between; gap: 0.75rem; overflow-wrap: anywhere }
h2 { margin: 0; font-size: 1.4rem; color: inherit }
p { margin: 0 }
.since { flex: none }

.readout { display: flex; flex-wrap: wrap; align-items: center; gap: 0.5rem }
.elapsed { flex: 1; font-size: 3.25rem; font-weight: 600; line-height: 1; letter-spacing: -0.03em }

.round {
  width: 2.75rem;
  height: 2.75rem;
  padding: 0;
  border: 0;
  border-radius: 50%;
  background: #00000026;
  color: inherit;
}

.round :global(svg) { fill: currentColor }
.round:enabled:hover { background: #00000045 }

.taps { display: grid; grid-template-columns: 1fr 1fr; gap: 0.625rem }

.interrupt, .back {
  height: 3.25rem;
  border: 0;
  border-radius: 14px;
  font-size: 1.05rem;
  font-weight: 600;
}

.interrupt { background: var(--amber); color: var(--on-amber) }
.tone-unnamed .interrupt { background: var(--on-amber); color: var(--amber) }
.back { background: white; color: #1c1917 }
.interrupt:enabled:hover, .back:enabled:hover { filter: brightness(0.94) }

.pile { margin: 0; padding: 0; list-style: none }

.pile li {
  display: flex;
  align-items: baseline;
  gap: 0.5rem;
  margin-block: 0;
  padding: 0.4rem 0.875rem;
  border-radius: 0 0 14px 14px;
  background: color-mix(in oklab, var(--tone) 20%, var(--card));
  color: var(--tone-text);
  font-size: 0.8125rem;
  box-shadow: inset 0 5px 5px -5px #0005;
}

.what { flex: 1; overflow: hidden; text-overflow: ellipsis; white-space: nowrap }
.pile small { color: inherit }
