small { display: block; color: var(--muted-foreground); font-size: 0.78rem; line-height: 1.3; }

.at-press { padding: 0.4rem 0.7rem; border-radius: var(--radius); background: var(--page); }

/* The list scrolls, so that a long line never moves the console's buttons. */
.rows { flex: 1 1 0; min-height: 12rem; margin-inline: -0.3rem; padding-inline: 0.3rem; overflow-y: auto; }
.nobody { padding-block: 3rem; color: var(--muted-foreground); text-align: center; }

.waiting { display: flex; flex: 1; align-items: center; min-width: 0; }
.who { flex: 1; min-width: 0; }
.dot { display: inline-block; width: 0.6rem; height: 0.6rem; margin-inline-end: 0.35rem; border-radius: 50%; }
.at-risk .times { color: var(--destructive); font-weight: 600; }

@media (width < 40rem) {
  .rows { flex: none; min-height: 0; max-height: 17rem; }
  .nobody { padding-block: 0.5rem; }

  /* An empty list keeps room for a drop, and there's nobody to drop. */
  .rows:has(.nobody) :global(*) { min-height: 0; }
}
