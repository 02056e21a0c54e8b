.empty { align-items: center; padding-block: 4rem; }
.name { height: auto; text-align: start; white-space: normal; overflow-wrap: anywhere; }
.name[aria-current="true"] { font-weight: 700; }
.comparison :global(tr:has([aria-current="true"])) { --row-background: var(--selected); }
.total { display: grid; }

@media (width < 60rem) {
  .comparison :global(table) { min-width: 0; table-layout: auto; }
}
