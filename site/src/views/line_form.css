.presets { --gap: 0.3rem; margin-top: -0.5rem; }

.outcome {
  display: grid;
  align-content: center;
  gap: 0.3rem;
  min-height: 5.6rem;
  padding: 0.6rem 0.9rem;
  border-radius: var(--radius);
  background: var(--muted);
}
