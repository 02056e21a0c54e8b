.title { display: flex; flex: 1 1 12rem; align-items: center; gap: 0.2rem; min-width: 0; }
h2 { margin-inline-end: 0.4rem; overflow-wrap: anywhere; }
