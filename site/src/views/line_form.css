.days { --gap: 1.25rem; }
.presets { --gap: 0.3rem; margin-top: -0.5rem; }

.outcome {
  display: grid;
  align-content: center;
  gap: 0.3rem;
  min-height: 6.8rem;
  padding: 0.6rem 0.9rem;
  border-radius: var(--radius);
  background: var(--muted);
}
