.board { display: grid; gap: 0.875rem }
.board.asking { border-color: var(--amber); box-shadow: 0 0 0 2px var(--amber) }

.prompt { margin: 0; color: var(--muted-foreground); font-size: 0.8125rem }
.asking .prompt { color: var(--warning); font-weight: 600 }

.group { display: grid; gap: 0.4rem }
header { display: flex; flex-wrap: wrap; align-items: baseline; justify-content: space-between; gap: 0 0.5rem }
h3 { margin: 0; font-size: 0.875rem; overflow-wrap: anywhere }
.their-time { color: var(--muted-foreground) }

.tiles { display: grid; grid-template-columns: repeat(auto-fill, minmax(8.5rem, 1fr)); gap: 0.5rem }

.tile {
  justify-content: space-between;
  height: auto;
  min-height: 2.75rem;
  padding: 0.375rem 0.625rem;
  border: 1.5px solid transparent;
  background: var(--tone-soft);
  color: var(--tone-text);
  box-shadow: none;
  font-weight: 600;
  text-align: start;
  white-space: normal;
  overflow-wrap: anywhere;
}

.tile:hover { border-color: var(--tone) }
.tile.held { border: 1.5px dashed var(--tone) }
.tile[aria-pressed="true"] { background: var(--tone); color: var(--on-tone) }
.tile small { flex: none; color: inherit; font-size: 0.6875rem; font-weight: 400 }
