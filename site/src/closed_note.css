.closed {
  margin: 0;
  border: 1px solid var(--border);
  background: var(--card);
}
