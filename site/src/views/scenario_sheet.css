.sheet { border-top: 6px solid var(--route-1); }
.sheet > hgroup { margin-top: 1.25rem; break-inside: avoid; break-after: avoid; }

.kicker { color: var(--primary-text); font-weight: 600; }
h2, .kicker { overflow-wrap: anywhere; }
h2 { font-size: 1.6rem; }
h3 { font-size: 1.05rem; }
.basis { font-size: 0.8rem; }

/* The cost is written in full, so each figure takes the room that it needs. */
.stats { display: flex; flex-wrap: wrap; gap: 1rem; break-inside: avoid; }
.stats > div { flex: 1 1 auto; }
.stats dd:not(.muted) { font-size: clamp(1.2rem, 2.7vw, 1.9rem); }

.summed :global(tbody tr:last-child td) { font-weight: 700; }
.change-rows :global(td:first-child) { overflow-wrap: anywhere; }

@media print {
  .sheet { display: block; padding: 0; border: 0; background: none; }
  .sheet > * { margin-bottom: 0.75rem; }
  .sheet :global(table) { font-size: 0.8rem; }
  .sheet :global(td) { height: auto; padding-block: 0.3rem; }

  /* Paper doesn't scroll, so a long name has to break before it pushes the figures off. */
  .line-rows :global(td:first-child) { overflow-wrap: anywhere; }
}
