.totals {
  position: sticky;
  top: 0.5rem;
  z-index: 20;
  display: grid;
  grid-template-columns: 0.8fr 1fr 1.1fr 1.2fr;
  gap: 0.25rem 1rem;
  margin: 0;
  padding: 0.75rem 1.5rem;
  border-radius: 0.9rem;
  background: radial-gradient(#ffffff12 1px, transparent 1.4px) 0 0 / 5px 5px, #15120f;
  box-shadow: 0 0 0 1px #ffffff1f, 0 6px 16px -8px #0008;
}

div {
  display: flex;
  flex-wrap: wrap;
  align-content: start;
  align-items: baseline;
  column-gap: 0.6rem;
}

dt { width: 100%; color: #d6cdbf; font-size: 0.82rem; }
dd { margin: 0; font-variant-numeric: tabular-nums; white-space: nowrap; }

.figure {
  color: #ffb52e;
  font-size: clamp(1.1rem, 2.7vw, 2.1rem);
  font-weight: 700;
  line-height: 1.2;
  text-shadow: 0 0 14px #ffb52e55;
}

.change { color: white; font-size: 0.85rem; font-weight: 600; }
.change.less { color: #8fe3a3; }

@media (width < 44rem) {
  .totals {
    top: 0.25rem;
    grid-template-columns: 1fr 1fr;
    column-gap: 0.5rem;
    padding: 0.5rem 0.75rem;
  }

  dt, .change { font-size: 0.72rem; }
}

@media (height < 30rem) {
  .totals { position: static; }
}

@media print {
  .totals { position: static; background: none; box-shadow: none; }
  dt, .figure { color: black; text-shadow: none; }
  .change { display: none; }
}
