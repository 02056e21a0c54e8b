.sheet { border-top: 6px solid var(--route-1); }
.sheet > hgroup { margin-top: 1.25rem; break-after: avoid; }

.kicker { color: var(--primary-text); font-weight: 600; }
h2 { font-size: 1.6rem; overflow-wrap: anywhere; }
h3 { font-size: 1.05rem; }
.basis { font-size: 0.8rem; }

.costs :global(tbody tr:last-child td) { font-size: 1.1rem; font-weight: 700; }

.stats {
  display: grid;
  grid-template-columns: repeat(auto-fit, minmax(7.5rem, 1fr));
  gap: 1rem;
  break-inside: avoid;
}

@media print {
  .sheet { display: block; padding: 0; border: 0; background: none; }
  .sheet > * { margin-bottom: 0.75rem; }
  .ledger :global(th svg) { display: none; }
  dt, .ledger :global(table) { font-size: 0.72rem; }

  /* Paper doesn't scroll, so a long name has to break before it pushes the figures off. */
  .ledger :global(td:first-child) { overflow-wrap: anywhere; }
}
