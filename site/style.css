@import "stet/look";

/* Rosa mexicano, on warm paper. Each view has the rest of its styles beside it. */
@palette { color: #c8146e; gray: warm }

:root {
  --radius: 0.55rem;
  --route-1: #d6247c;
  --route-2: #f5a623;
  --route-3: #0b7f86;
  --route-4: #9bcf53;
  --route-5: #5b4bc9;
  --route-6: #c9491c;
  --route-7: #62b8ee;
  --route-8: #85624a;
}

/* The totals stay at the top of the window, and mustn't cover what gets the focus. */
html { scroll-padding-top: 8rem; }

/* The bar of ticked rows stays at the bottom. The focus, the page's end and toasts keep above it. */
html:has(.has-bar) { --bar-room: 7rem; scroll-padding-bottom: var(--bar-room); }
.has-bar .toasts { --toasts-inset: auto 1rem var(--bar-room) auto; }

@media (width < 44rem) {
  html:has(.has-bar) { --bar-room: 10.5rem; }
}

@media screen {
  html, body { background: light-dark(#f3ece0, #0c0b0a); }
}

h1, h2, h3, p { margin: 0; }

.page {
  display: flex;
  flex-direction: column;
  gap: 1rem;
  max-width: 80rem;
  margin-inline: auto;
  padding: 1rem clamp(0.6rem, 2.5vw, 2rem) var(--bar-room, 4rem);
}

.screen-bar {
  display: flex;
  flex-wrap: wrap;
  align-items: center;
  justify-content: space-between;
  gap: 0.5rem 2rem;
}

.screen-bar [role="tablist"] { margin: 0; }
.screen-bar [role="tab"] { font-size: 1rem; }

/* On a phone, every screen's tab stays in sight. */
@media (width < 30rem) {
  .screen-bar [role="tablist"] { flex-wrap: wrap; gap: 0 0.7rem; }
  .screen-bar [role="tab"] { font-size: 0.85rem; }
}

.usual-question { max-width: 100%; text-align: start; white-space: normal; }
.screen { display: flex; flex-direction: column; gap: 1rem; margin: 0; padding: 0; }

.panel {
  display: flex;
  flex-direction: column;
  gap: 0.75rem;
  min-width: 0;
  padding: clamp(0.75rem, 2vw, 1.25rem);
  border: 1px solid var(--border);
  border-radius: 0.9rem;
  background: var(--background);
}

.panel > header {
  display: flex;
  flex-wrap: wrap;
  align-items: start;
  justify-content: space-between;
  gap: 0.5rem 1rem;
}

.panel > header > hgroup { flex: 1 1 12rem; }

.budget { display: grid; grid-template-columns: minmax(0, 1fr); align-items: start; gap: 1rem; }

@media screen and (width >= 68rem) {
  .budget { grid-template-columns: minmax(0, 1fr) 21rem; }
}

.field-pair {
  display: grid;
  grid-template-columns: repeat(2, minmax(0, 1fr));
  align-items: end;
  gap: 0.75rem;
}

.route-badge {
  display: inline-block;
  flex: none;
  min-width: 2.1rem;
  max-width: 10rem;
  padding: 0.05rem 0.4rem;
  overflow: hidden;
  border-radius: 0.35rem;
  background: var(--route);
  color: var(--on-route);
  font-weight: 700;
  text-align: center;
  text-overflow: ellipsis;
  vertical-align: middle;
  white-space: nowrap;
  print-color-adjust: exact;
}

/* Routes' colors are dark and light by turns, so that neighbors differ by more than hue. */
.color-1 { --route: var(--route-1); --on-route: white; }
.color-2 { --route: var(--route-2); --on-route: #15120f; }
.color-3 { --route: var(--route-3); --on-route: white; }
.color-4 { --route: var(--route-4); --on-route: #15120f; }
.color-5 { --route: var(--route-5); --on-route: white; }
.color-6 { --route: var(--route-6); --on-route: white; }
.color-7 { --route: var(--route-7); --on-route: #15120f; }
.color-8 { --route: var(--route-8); --on-route: white; }

.partner-1 { --partner: var(--route-1); }
.partner-2 { --partner: var(--route-2); }
.partner-3 { --partner: var(--route-3); }
.partner-4 { --partner: var(--route-4); }
.partner-5 { --partner: var(--route-5); }
.partner-6 { --partner: var(--route-6); }
.partner-7 { --partner: var(--route-7); }
.partner-8 { --partner: var(--route-8); }

@media print {
  .screen-only, .page:has(.sheet) .totals { display: none !important; }
  .page, .screen, .budget { display: block; padding: 0; }
  .screen > * { margin-block: 0.75rem; }
}
