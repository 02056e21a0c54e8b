.profiles {
  --before: color-mix(in srgb, var(--foreground) 24%, var(--background));
  display: grid;
  grid-template-columns: repeat(3, minmax(0, 1fr));
  gap: 0.5rem 1rem;
  margin-top: 1.25rem;
  break-inside: avoid;
  print-color-adjust: exact;
}

header { display: flex; flex-wrap: wrap; grid-column: 1 / -1; justify-content: space-between; }
h3 { font-size: 1.05rem; }
figure { display: grid; align-content: space-between; margin: 0; }
figcaption { font-size: 0.85rem; }
figcaption strong { display: block; }

.key {
  display: inline-block;
  width: 1.2rem;
  margin-inline: 0.8rem 0.35rem;
  vertical-align: middle;
}

.key.before { height: 0.8rem; background: var(--before); }
.key.after { height: 2px; background: var(--route-1); }

.plot {
  position: relative;
  height: 10rem;
  margin: 0.75rem 0 1.4rem 2.1rem;
  border-bottom: 1px solid var(--input);
  border-left: 1px solid var(--input);
  color: var(--muted-foreground);
  font-size: 0.7rem;
  font-variant-numeric: tabular-nums;
}

.plot > * { position: absolute; }
.bus-tick { right: 100%; translate: -0.35rem 50%; }
.hour-tick { top: 100%; translate: -50% 0.3rem; }

svg { width: 100%; height: 100%; overflow: visible; }
polygon { fill: var(--before); }

polyline {
  fill: none;
  stroke: var(--route-1);
  stroke-width: 1.5;
  vector-effect: non-scaling-stroke;
}

@media screen and (width < 56rem) {
  .profiles { grid-template-columns: minmax(0, 1fr); }
}

@media print {
  .plot { height: 7rem; font-size: 0.6rem; }
}
