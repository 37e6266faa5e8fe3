.ledger :global(td:has(.promise)) { padding-block: 0; line-height: 1.2; }
.promise { display: block; margin: 0; color: var(--success); font-size: 0.75rem; line-height: 1.2; white-space: nowrap; }

/* On a narrow screen the table draws a card for each receipt. This fits one in four rows: the
   grower, their number and their apples, and then the six figures in pairs. */
@media (width <= 48rem) {
  .ledger :global(tbody tr:has([data-label])) { display: grid; grid-template-columns: repeat(12, minmax(0, 1fr)); align-items: baseline; gap: 0.1rem 0; padding-block: 0.5rem; }
  .ledger :global(tbody tr)::before, .ledger :global(tbody tr)::after { display: none; }
  .ledger :global(td[data-label]) { display: flex; grid-column: span 6; align-items: baseline; gap: 0.3rem; min-height: 0; margin: 0; padding: 0; font-size: 0.8125rem; white-space: nowrap; }
  .ledger :global(td[data-label])::before { flex: none; width: auto; margin: 0; font-size: 0.75rem; }
  .ledger :global(td[data-label]:nth-child(2n + 3)) { justify-content: end; text-align: end; }

  .ledger :global(td[data-label="Grower"]) { grid-column: span 3; font-size: 0.9375rem; }
  .ledger :global(td[data-label="No."]) { grid-column: span 2; }
  .ledger :global(td[data-label="Apples"]) { grid-column: span 7; white-space: normal; }
  .ledger :global(td[data-label="Apples"])::before { display: none; }

  /* A booking's times are wider than their cell, and spread under the grower's number. */
  .ledger :global(td[data-label]:has(.promise)) { flex-direction: column; align-items: end; overflow: visible; }
  .promise { margin-inline-start: -5rem; }
}
