.ticked-bar {
  position: fixed;
  inset: auto clamp(0.6rem, 2.5vw, 2rem) 0.5rem;
  z-index: 20;
  display: flex;
  flex-wrap: wrap;
  align-items: center;
  justify-content: space-between;
  gap: 0.5rem 2rem;
  max-width: 76rem;
  margin-inline: auto;
  padding: 0.6rem 1rem;
  border: 1px solid var(--input);
  border-radius: 0.9rem;
  background: var(--background);
  box-shadow: 0 4px 16px -4px #0006;
}

.summary, dl { display: flex; flex-wrap: wrap; align-items: center; gap: 0.25rem 2rem; margin: 0; }
.summary { flex: 1 1 18rem; }
dt { color: var(--muted-foreground); font-size: 0.82rem; }
dd { margin: 0; font-size: 1.15rem; font-weight: 700; font-variant-numeric: tabular-nums; }

@media (width < 44rem) {
  dl { flex: 1; justify-content: space-between; column-gap: 0.75rem; }
  dd { font-size: 1rem; }
  .row, .row button { flex: 1 1 auto; }
}
