.console {
  --flow: #ffc24b;
  --bar: #ff8f7a;
  --go: #a6dd8b;
  border-color: transparent;
  background: #221c17;
  color: var(--foreground);
}

.asking { outline: 3px solid var(--bar); }

header, footer { display: flex; flex-wrap: wrap; align-items: center; gap: 0.5rem 1rem; }
header { justify-content: space-between; }

.verdict { flex: 1 1 18rem; }
.verdict h2 { font-size: 1.65rem; }
.verdict p { margin: 0; color: var(--muted-foreground); }
.tone-go h2 { color: var(--go); }
.tone-stop h2 { color: var(--bar); }
.urgent { border-color: var(--bar); background: var(--bar); color: #2a0d06; }

.readout { display: grid; flex: 1; grid-template-columns: minmax(0, 1fr) 12.5rem; align-items: center; gap: 1rem; }

.reckoning { display: grid; grid-template-columns: 1fr; gap: 0.4rem; margin: 0; }
.reckoning div { display: flex; align-items: center; justify-content: space-between; gap: 0.5rem; }
.reckoning div:not(.total) { padding-inline-start: 0.6rem; border-inline-start: 2px solid #ff8f7a55; }
dt { color: var(--foreground); line-height: 1.25; }
dt small { display: block; color: var(--muted-foreground); font-size: 0.75rem; font-weight: 400; }
dd { margin: 0; }
.total dt { font-weight: 600; }
.total dd { font-size: 1.6rem; font-weight: 700; }
.flow-now dd { color: var(--flow); }
.bar dd { color: var(--bar); }

.hint { flex: 1 1 16rem; color: var(--muted-foreground); font-size: 0.8125rem; }
.notice { color: var(--flow); font-weight: 600; }

@media (width < 40rem) {
  .readout { grid-template-columns: minmax(0, 1fr); }
}
