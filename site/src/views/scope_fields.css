.routes { display: grid; gap: 0.375rem; }
.hours { display: grid; gap: 0.75rem; }
