.sheet { border-top: 6px solid var(--route-1); }
.sheet > :global(hgroup) { margin-top: 1.25rem; break-after: avoid; }
.sheet > :global(hgroup h3) { font-size: 1.05rem; }
.sheet > :global(.stats) { gap: 1rem; break-inside: avoid; }

.kicker { color: var(--primary-text); font-weight: 600; }
h2, .kicker { overflow-wrap: anywhere; }
h2 { font-size: 1.6rem; }
.basis { font-size: 0.8rem; }

@media print {
  .sheet { display: block; padding: 0; border: 0; background: none; }
  .sheet > :global(*) { margin-bottom: 0.75rem; }

  /* Paper doesn't scroll, so a route's long name has to break before it pushes the figures off. */
  .sheet :global(.pin-first td:first-child) { overflow-wrap: anywhere; }
}
