small { display: block; color: var(--muted-foreground); font-size: 0.78rem; line-height: 1.3; }

.at-press { padding: 0.4rem 0.7rem; border-radius: var(--radius); background: var(--page); }

/* The list scrolls, so that a long line never moves the console's buttons. */
.rows { flex: 1 1 0; min-height: 12rem; margin-inline: -0.3rem; padding-inline: 0.3rem; overflow-y: auto; }
.nobody { padding-block: 3rem; color: var(--muted-foreground); text-align: center; }

/* The buttons share the name's row, which leaves the whole width for the two lines under it. */
.waiting { display: grid; flex: 1; grid-template-columns: minmax(0, 1fr) auto auto; align-items: center; min-width: 0; }
.who { display: contents; }
.who small { grid-column: 1 / -1; }
.waiting button { grid-area: 1 / 3; }
.waiting .book { grid-column: 2; }
.dot { display: inline-block; width: 0.6rem; height: 0.6rem; margin-inline-end: 0.35rem; border-radius: 50%; }
.at-risk .times { color: var(--destructive); font-weight: 600; }

.back, .away ul { margin: 0; padding: 0; list-style: none; }
.booked { margin-block: 0 0.4rem; padding: 0.4rem 0.7rem; border: 2px solid var(--success); border-radius: var(--radius); background: color-mix(in srgb, var(--success) 10%, var(--paper)); }
.booked .times { color: var(--foreground); font-weight: 600; }

.away { padding-top: 0.4rem; border-top: 1px solid var(--rule); }
.away h3 { font-size: 1rem; }
.away ul { max-height: 5.6rem; overflow-y: auto; }
.away li { display: flex; align-items: baseline; justify-content: space-between; gap: 0.5rem; margin: 0; outline-offset: -2px; }

@media (width < 40rem) {
  .rows { flex: none; min-height: 0; max-height: 17rem; }
  .nobody { padding-block: 0.5rem; }

  /* An empty list keeps room for a drop, and there's nobody to drop. */
  .rows:has(.nobody) :global(*) { min-height: 0; }
}
