.group { margin-top: 1rem; }
.names { display: flex; flex-wrap: wrap; align-items: center; gap: 0.25rem 0.9rem; }
.names > span { display: inline-flex; align-items: center; gap: 0.5rem; }
