@import "stet/look";
@import "./print.css";

@palette { color: #0d8577; gray: warm; buttons: ink }

:root {
  --radius: 10px;
  --paper: light-dark(#f6f3ed, #141312);
  --amber: #f5b324;
  --on-amber: #2b1d00;

  background: var(--paper);
  font-variant-numeric: tabular-nums;
}

body { background: none }

/* Each client has a tone, which white text can be read on. Amber is kept for interruptions. */
.tone-teal { --tone: #0b7d70 }
.tone-violet { --tone: #7053d4 }
.tone-rose { --tone: #c73a62 }
.tone-blue { --tone: #2569c9 }
.tone-green { --tone: #4c7d1c }
.tone-brown { --tone: #955a32 }
.tone-idle { --tone: #57534e }

[class*="tone-"] {
  --on-tone: white;
  --tone-soft: light-dark(
    color-mix(in oklab, var(--tone) 12%, var(--card)),
    color-mix(in oklab, var(--tone) 22%, var(--card))
  );
  --tone-text: light-dark(
    color-mix(in oklab, var(--tone) 78%, black),
    color-mix(in oklab, var(--tone) 45%, white)
  );
}

.tone-unnamed {
  --tone: var(--amber);
  --on-tone: var(--on-amber);
  --tone-text: var(--warning);
}

.dot {
  display: inline-block;
  flex: none;
  width: 0.625rem;
  height: 0.625rem;
  margin-inline-end: 0.45rem;
  border-radius: 50%;
  background: var(--tone);
}

.panel {
  min-width: 0;
  padding: 1rem 1.125rem;
  border: 1px solid var(--border);
  border-radius: 16px;
  background: var(--card);
}

.panel tr { --row-background: var(--card) }
.panel thead th { background: var(--card) }
.panel.empty { padding-block: 3.5rem }

/* The row at the top of a screen or a panel, with its heading and then its buttons. */
.bar { display: flex; flex-wrap: wrap; align-items: center; gap: 0.5rem }
.bar > :is(h2, h3, hgroup) { flex: 1 1 17rem; margin: 0; overflow-wrap: anywhere }
.bar h2 { font-size: 1.25rem }
.bar h3 { margin: 0; font-size: 1rem }

/* A message across the page, with its buttons at the end. */
.notice {
  display: flex;
  flex-wrap: wrap;
  align-items: center;
  gap: 0.5rem;
  padding: 0.5rem 0.625rem 0.5rem 1rem;
  border: 1px dashed var(--input);
  border-radius: 14px;
}

.notice.urgent { border: 1px solid var(--amber); background: var(--warning-soft) }
.notice p { flex: 1 1 12rem; margin: 0 }
