.route {
  display: grid;
  grid-template-columns: 14rem minmax(0, 1fr);
  gap: 0.5rem 1rem;
  padding-block: 0.6rem;
}

.about { display: flex; flex-direction: column; gap: 0.4rem; padding-block: 0.5rem; }
h3 { display: flex; align-items: start; gap: 0.6rem; line-height: 1.5; overflow-wrap: anywhere; }
.buttons { display: flex; gap: 0.2rem; }
.no-lines { align-self: center; }

.stepper, .buses { display: inline-flex; align-items: center; gap: 0.2rem 0.4rem; }
.stepper strong { min-width: 3.3rem; text-align: center; }
.buses { flex-wrap: wrap; }
.buses strong { min-width: 1.1rem; }

/* Every route's table has the same widths, so that they read as one. */
@media (width >= 60rem) {
  .lines :global(th:nth-child(1)) { width: 8.5rem; }
  .lines :global(th:nth-child(2)) { width: 10.5rem; }
  .lines :global(th:nth-child(3)) { width: 10rem; }
  .lines :global(th:nth-child(5)) { width: 8.5rem; }
}

@media (width < 60rem) {
  .lines :global(table) { min-width: 0; table-layout: auto; }
  .buses .badge { max-width: 100%; height: auto; white-space: normal; }
}

@media (width < 75rem) {
  .route { grid-template-columns: minmax(0, 1fr); }
}
