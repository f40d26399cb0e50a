.closed {
  margin: 0;
  border: 1px solid var(--border);
  background: var(--card);
}

:global(dialog) .closed {
  margin-bottom: 1rem;
}
