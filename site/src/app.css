.app {
  display: grid;
  grid-template-columns: minmax(0, 1fr);
  gap: 0.875rem;
  max-width: 86rem;
  margin-inline: auto;
  padding: 0.875rem clamp(0.75rem, 2.5vw, 2rem) 3rem;
}

.top { display: flex; align-items: center; gap: 0.25rem }
h1 { display: flex; flex: 1; align-items: center; gap: 0.6rem; margin: 0; font-size: clamp(0.95rem, 3vw, 1.2rem) }

main { display: grid; grid-template-columns: minmax(0, 1fr); align-items: start; gap: 1.5rem }
.controls, .screens, .screen { display: grid; grid-template-columns: minmax(0, 1fr); gap: 0.875rem }
.screen { padding: 0 }

@media (min-width: 64rem) {
  main { grid-template-columns: 24rem minmax(0, 1fr) }

  /* Interrupt stays in reach however far a time sheet is scrolled. The padding is room for shadows. */
  .controls {
    position: sticky;
    top: 0;
    max-height: 100dvh;
    margin: -0.5rem;
    padding: 0.5rem;
    overflow-y: auto;
    scrollbar-width: thin;
  }
}
