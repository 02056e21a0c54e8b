.title { display: flex; flex: 1 1 12rem; align-items: center; gap: 0.2rem; min-width: 0; }
h2 { margin-inline-end: 0.4rem; overflow-wrap: anywhere; }

.change {
  display: flex;
  flex: 1;
  flex-wrap: wrap;
  align-items: center;
  gap: 0.4rem 1rem;
  min-width: 0;
}

.words { flex: 1 1 16rem; min-width: 0; overflow-wrap: anywhere; }
.remark { font-size: 0.85rem; }
.buttons { display: flex; gap: 0.2rem; margin-inline-start: auto; }

/* Every row's figures have the same widths, so that they read as columns. */
.adds {
  display: grid;
  grid-template-columns: 3rem 5.5rem 6rem 8rem;
  gap: 0.25rem 0.5rem;
  margin: 0;
  text-align: end;
}

dt { color: var(--muted-foreground); font-size: 0.72rem; }
dd { margin: 0; font-weight: 600; font-variant-numeric: tabular-nums; overflow-wrap: anywhere; }

@media (width < 36rem) {
  .adds { flex: 1; grid-template-columns: 1fr 1.3fr; text-align: start; }
}
