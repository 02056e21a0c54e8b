.sheet { border-top: 6px solid var(--route-1); }
.sheet > hgroup { margin-top: 1.25rem; break-inside: avoid; break-after: avoid; }

.kicker { color: var(--primary-text); font-weight: 600; }
h2, .kicker, dd { overflow-wrap: anywhere; }
h2 { font-size: 1.6rem; }
h3 { font-size: 1.05rem; }
.basis { font-size: 0.8rem; }

.summed :global(tbody tr:last-child td) { font-weight: 700; }
.change-rows :global(td:first-child) { overflow-wrap: anywhere; }

@media print {
  .sheet { display: block; padding: 0; border: 0; background: none; }
  .sheet > * { margin-bottom: 0.75rem; }
  .sheet :global(table) { font-size: 0.8rem; }

  /* Paper doesn't scroll, so a long name has to break before it pushes the figures off. */
  .line-rows :global(td:first-child) { overflow-wrap: anywhere; }
}
