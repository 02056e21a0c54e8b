.hint { margin-top: -0.5rem; }

.outcome {
  display: grid;
  align-content: center;
  min-height: 4.2rem;
  padding: 0.6rem 0.9rem;
  border-radius: var(--radius);
  background: var(--muted);
  overflow-wrap: anywhere;
}
