.group { margin-top: 1rem; }
.names { display: flex; flex-wrap: wrap; align-items: center; gap: 0.25rem 0.9rem; }
.names > span { display: inline-flex; align-items: center; gap: 0.5rem; }

.departures { position: relative; height: 1px; margin: 12px 5px; background: var(--border); }
.now { color: var(--input); }
.proposed { color: var(--route); }

.departures span {
  position: absolute;
  translate: -50% -50%;
  border: 4px solid;
  border-radius: 50%;
}

/* On a tablet or on paper, the picture makes way for the figures. */
@media (width < 66rem) {
  .improvements :global(table) { min-width: 0; table-layout: auto; }
  .improvements :global(tr > :nth-child(3)) { display: none; }
}

@media print {
  .improvements :global(tr > :first-child) { display: none; }
}
