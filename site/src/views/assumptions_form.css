aside.panel { gap: 0.4rem; }
h3 { margin-top: 0.9rem; }

label { display: flex; align-items: center; justify-content: space-between; gap: 0.5rem; }
.input { flex: none; width: 8.5rem; }
input { min-width: 0; text-align: end; font-variant-numeric: tabular-nums; }

.unit {
  flex: none;
  align-self: center;
  width: 1.8rem;
  color: var(--muted-foreground);
  font-size: 0.75rem;
}

