.top-bar {
  position: sticky;
  top: 0;
  z-index: 2;
  display: flex;
  flex-wrap: wrap;
  align-items: center;
  gap: 0.5rem 1.5rem;
  padding-block: 0.6rem;
  background: var(--page);
}

hgroup { display: flex; flex-wrap: wrap; align-items: baseline; gap: 0 0.75rem; margin-inline-end: auto; }
h1 { font-size: 1.6rem; }
hgroup p { margin: 0; color: var(--muted-foreground); }

.clock { min-width: 3.6rem; font-size: 1.5rem; font-weight: 700; text-align: end; }
.play { min-width: 6.5rem; }
