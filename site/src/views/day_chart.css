.plot {
  position: relative;
  flex: 1;
  min-height: 15rem;
  margin: 2.1rem 1.1rem 1.6rem 2rem;
  border-top: 2px dashed var(--foreground);
  border-bottom: 1px solid var(--input);
  background: var(--muted);
  font-size: 0.75rem;
  font-variant-numeric: tabular-nums;
}

.plot > * { position: absolute; }
.plot:has(:focus-visible) .cursor span { outline: 2px solid var(--ring); outline-offset: 2px; }

.bus-tick { right: 100%; translate: -0.45rem 50%; color: var(--muted-foreground); }
.hour-tick { top: 100%; translate: -50% 0.3rem; color: var(--muted-foreground); }

.fleet-line {
  top: 0;
  right: 0;
  padding: 0.1rem 0.5rem;
  background: var(--muted);
  font-weight: 700;
}

.block {
  --stripes: repeating-linear-gradient(135deg, var(--route) 0 9px, var(--partner) 9px 18px);
  background: var(--stripes);
  print-color-adjust: exact;
}

.finishing { opacity: 0.5; }

/* While a route is picked, all the others are one gray. */
.block.dimmed { background: color-mix(in srgb, var(--foreground) 12%, var(--muted)); }
.dimmed .label { display: none; }

.outlines { width: 100%; height: 100%; overflow: visible; }

.outlines polygon {
  fill: none;
  stroke: color-mix(in srgb, var(--route) 65%, var(--foreground));
  stroke-width: 1.5;
  vector-effect: non-scaling-stroke;
}

/* It slides along its pointer, so that a long name stays inside the plot. */
.name-tag { z-index: 1; translate: calc(-1 * var(--across)) -6px; pointer-events: none; }
.name-tag > :global(*) { display: block; box-shadow: 0 0 0 2px var(--foreground); }

.name-tag::after {
  content: "";
  position: absolute;
  top: 100%;
  left: var(--across);
  height: 6px;
  border-left: 2px solid var(--foreground);
}

.picker { align-items: center; }
.picker label { display: flex; align-items: center; gap: 0.5rem; max-width: 100%; }
.picker select { width: auto; min-width: 0; max-width: 14rem; text-overflow: ellipsis; }
.picker small { min-width: 0; overflow-wrap: anywhere; }

/* Each bus gets a row of its own, unless there are too many to tell apart. */
.countable {
  background:
    linear-gradient(var(--muted) 1px, transparent 1px) 0 0 / 100% calc(100% / var(--buses)),
    var(--stripes);
}

.label {
  position: absolute;
  container-type: size;
  display: grid;
  place-items: center;
  overflow: hidden;
}

.block span {
  max-width: 96cqw;
  padding: 0 0.3rem;
  overflow: hidden;
  border-radius: 0.25rem;
  background: #15120fc4;
  color: white;
  font-size: 0.7rem;
  font-weight: 700;
  text-overflow: ellipsis;
  white-space: nowrap;
}

@container (width < 1.8rem) or (height < 1.1rem) {
  .block span { opacity: 0; }
}

@container (width < 3.3rem) {
  .paired span { opacity: 0; }
}

.cursor { top: -0.5rem; bottom: 0; border-left: 2px solid var(--foreground); margin-left: -1px; }

.cursor span {
  position: absolute;
  bottom: 100%;
  translate: -50%;
  padding: 0.1rem 0.55rem;
  border-radius: 1rem;
  background: var(--foreground);
  color: var(--background);
  font-weight: 700;
  white-space: nowrap;
}

/* An unseen slider covers the plot, and gives the cursor its dragging, touch and keys. */

input {
  inset: 0;
  width: 100%;
  height: 100%;
  margin: 0;
  opacity: 0;
  cursor: ew-resize;
  appearance: none;
}

input::-webkit-slider-thumb { width: 1px; height: 15rem; appearance: none; }
input::-moz-range-thumb { width: 1px; border: 0; }

@media (width < 44rem) {
  .plot { margin-inline: 1.6rem; }
  :nth-child(even of .hour-tick) { visibility: hidden; }
}
