.save-notice {
  position: fixed;
  inset: auto 1rem 1rem;
  z-index: 10;
  display: flex;
  align-items: center;
  gap: 1rem;
  width: fit-content;
  margin-inline: auto;
  padding: 0.7rem 1rem;
  border: 1px solid transparent;
  border-radius: var(--radius);
  background: var(--foreground);
  color: var(--background);
}

button { flex: none; color: inherit; text-decoration: underline; }
