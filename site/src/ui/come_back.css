form { gap: 0.75rem; }

/* The times scroll, so that the buttons are always in view. Half a row shows that there are more. */
.offers { max-height: clamp(6rem, 100dvh - 20rem, 23.5rem); border: 1px solid var(--rule); border-radius: var(--radius); overflow-y: auto; }
.offer { display: flex; align-items: center; gap: 0.6rem; min-height: 2.75rem; padding: 0.3rem 0.7rem; cursor: pointer; }
.offer + .offer { border-top: 1px solid var(--rule); }
.offer:has(:checked) { background: var(--page); }
.offer input { flex: none; margin: 0; }
.offer strong { flex: 0 0 2.7rem; }
.names { flex: 1; font-size: 0.8125rem; font-weight: 400; line-height: 1.3; }
