.top-bar {
  position: sticky;
  top: 0;
  z-index: 2;
  display: flex;
  flex-wrap: wrap;
  align-items: center;
  gap: 0.5rem 1.5rem;
  padding-block: 0.6rem;
  background: var(--page);
}

hgroup { display: flex; flex-wrap: wrap; align-items: baseline; gap: 0 0.75rem; margin-inline-end: auto; }
h1 { font-size: 1.6rem; }
hgroup p { margin: 0; color: var(--muted-foreground); }

/* A long notice takes two lines, so the controls don't jump to another row when it goes. */
.keeping { flex: 1 1 12rem; max-width: max-content; }

/* While it's empty it takes no room, but a screen reader still listens to it. */
.keeping:not(:has(span)) { position: absolute; }
.keeping span { height: auto; font-size: 0.8125rem; white-space: normal; }

.clock { min-width: 3.6rem; font-size: 1.5rem; font-weight: 700; text-align: end; }
.play { min-width: 6.5rem; }

/* On a phone the title scrolls away, and the clock's controls stay, in one row. */
@media (width < 48rem) {
  .top-bar { top: -2.4rem; }
  h1 { font-size: 1.35rem; }
  hgroup p { font-size: 0.8125rem; }
  .keeping { flex-basis: 100%; max-width: none; }
  .row { --gap: 0.15rem; flex: 1 1 100%; justify-content: space-between; }
  .row button { padding-inline: 0.45rem; }
  .clock { min-width: 2.9rem; font-size: 1.15rem; text-align: start; }
  .play { min-width: 5.6rem; }
  .words { position: absolute; width: 1px; height: 1px; overflow: hidden; clip-path: inset(50%); }
}

/* The narrower phones only have room for that row if every button but the speeds is just an icon. */
@media (width < 28rem) {
  .row button { padding-inline: 0.4rem; }
  .row .icon { width: auto; min-width: 0; aspect-ratio: auto; }
  .play { flex: 1; min-width: 2.5rem; max-width: 5rem; }
  .play span { position: absolute; width: 1px; height: 1px; overflow: hidden; clip-path: inset(50%); }
}
