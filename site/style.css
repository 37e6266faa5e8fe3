@import "stet/look";

@palette { color: #b23a1e; gray: warm }

:root {
  --font-heading: "Iowan Old Style", "Palatino Linotype", Palatino, Georgia, serif;
  --radius: 10px;
  --page: light-dark(#f8f0e1, #14110e);
  --paper: light-dark(#fffcf5, #201b17);
  --rule: light-dark(#e8dbc3, #37302a);
}

html, body { background: var(--page); }

.page { max-width: 86rem; margin-inline: auto; padding: 0 1rem 2rem; outline: none; }
main { display: grid; grid-template-columns: minmax(0, 1fr); gap: 0.75rem; }

.panel {
  display: flex;
  flex-direction: column;
  gap: 0.6rem;
  min-width: 0;
  padding: 0.85rem 1rem;
  border: 1px solid var(--rule);
  border-radius: 14px;
  background: var(--paper);
}

.panel > header { display: flex; flex-wrap: wrap; align-items: baseline; justify-content: space-between; gap: 0.25rem 1rem; }

p, h2, h3 { margin: 0; }
h2, h3 { font-family: var(--font-heading); }
h2 { font-size: 1.25rem; }

/* One cross's tooltip mustn't keep the pointer from the next cross. */
body:has(.mark:hover) [role="tooltip"] { pointer-events: none; }

.desk { display: grid; grid-template-columns: 19rem minmax(0, 1fr) 15rem; gap: 0.75rem; }
.desk > .line { grid-area: 1 / 1; }
.desk > .report { grid-column: span 2; }

@media (width < 72rem) {
  .desk { grid-template-columns: repeat(2, minmax(0, 1fr)); }
  .desk > :is(.console, .report, .report + *) { grid-column: 1 / -1; }
  .desk > .line { grid-area: auto; }
}

@media (width < 40rem) {
  .page { padding-inline: 0.6rem; }
  .desk { grid-template-columns: minmax(0, 1fr); }
}
