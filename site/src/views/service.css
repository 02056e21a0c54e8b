.routes-heading { justify-content: space-between; margin-top: 0.5rem; }
.empty { align-items: center; padding-block: 4rem; }

.overview { display: grid; gap: 1rem; }

/* The height is fixed, so that the lines below stay put while the list of circuits changes. */
@media (width >= 60rem) {
  .overview { grid-template: 31rem / minmax(0, 1fr) 25rem; }
}
