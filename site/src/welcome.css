.welcome {
  display: flex;
  flex-wrap: wrap;
  gap: 0.5rem 1rem;
  align-items: center;
  justify-content: space-between;
  margin-bottom: 0.9rem;
  padding: 0.5rem 0.5rem 0.5rem 1rem;
  border: 1px solid color-mix(in srgb, var(--primary) 30%, transparent);
  border-radius: var(--radius);
  background: var(--selected);
}

.welcome > p {
  flex: 1 1 18rem;
  margin: 0;
}

@media print {
  .welcome {
    display: none;
  }
}
