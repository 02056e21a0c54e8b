hgroup { break-inside: avoid; }

/* The cost is written in full, so each figure takes the room that it needs. */
.stats { display: flex; flex-wrap: wrap; }
.stats > div { flex: 1 1 auto; }
.stats dd:not(.muted) { font-size: clamp(1.2rem, 2.7vw, 1.9rem); }

.summed :global(tbody tr:last-child td) { font-weight: 700; }
.change-rows :global(td:first-child) { overflow-wrap: anywhere; }

@media print {
  .scenario-sheet :global(table) { font-size: 0.8rem; }
  .scenario-sheet :global(td) { height: auto; padding-block: 0.3rem; }
}
