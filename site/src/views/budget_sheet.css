.costs :global(tbody tr:last-child td) { font-size: 1.1rem; font-weight: 700; }
.stats { display: grid; grid-template-columns: repeat(auto-fit, minmax(7.5rem, 1fr)); }

@media print {
  .ledger :global(th svg) { display: none; }
  dt, .ledger :global(table) { font-size: 0.72rem; }
}
