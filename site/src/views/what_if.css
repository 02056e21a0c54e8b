.question { font-size: clamp(1.25rem, 3vw, 1.9rem); }
em { color: var(--primary-text); font-style: normal; white-space: nowrap; }

.choices {
  display: grid;
  grid-template-columns: 1.3fr 0.9fr minmax(17rem, 1.2fr) 1.3fr;
  align-items: start;
  gap: 0.75rem 1.5rem;
}

.panel > .answer {
  align-items: center;
  margin-block: 0.5rem;
  padding: 0.9rem 1.1rem;
  border-radius: var(--radius);
  background: var(--selected);
}

.answer h3 { font-size: 1.25rem; }

.bars { display: grid; grid-auto-columns: 1fr; grid-auto-flow: column; gap: 0.5rem; }

.bars button {
  display: grid;
  justify-content: stretch;
  gap: 0.4rem;
  padding: 0.4rem;
  border-radius: var(--radius);
  text-align: center;
}

.bars button:hover { background: var(--muted); }

.column {
  display: flex;
  flex-direction: column;
  justify-content: end;
  height: 11rem;
  padding-top: 1.5rem;
}

.column > * { flex: none; white-space: nowrap; }
.gap { display: grid; }

.bar {
  height: max(var(--length), 2px);
  border-radius: 0.35rem 0.35rem 0 0;
  background: var(--route-2);
  print-color-adjust: exact;
}

[aria-pressed="true"] .bar { background: var(--route-1); }

/* On a phone the bars lie on their sides. */
@media (width < 52rem) {
  .choices { grid-template-columns: minmax(0, 1fr); }
  .bars { grid-auto-flow: row; gap: 0; }
  .bars button { grid-template-columns: 6rem 1fr; align-items: center; text-align: start; }

  .column {
    order: 1;
    flex-direction: row-reverse;
    justify-content: left;
    gap: 0.4rem;
    height: auto;
    padding: 0 5.5rem 0 0;
  }

  .bar { width: max(var(--length), 2px); height: 1.4rem; border-radius: 0 0.35rem 0.35rem 0; }
}
