.routes-heading { justify-content: space-between; margin-top: 0.5rem; }
.empty { padding-block: 4rem; }
