#unsaved {
  display: flex;
  justify-content: center;
  align-items: center;
  gap: 0.75rem;
  padding: 0.2rem 0.75rem;
  background: var(--cream);
  color: var(--basalt);
  font-size: 0.875rem;
  line-height: 1.25;
}

button { flex: none; min-height: 2.25rem; color: inherit; text-decoration: underline }
