.summary {
  display: flex;
  flex-wrap: wrap;
  gap: 0.75rem 1.5rem;
  align-items: center;
  justify-content: space-between;
}

.verdict h2 {
  display: flex;
  gap: 0.4rem;
  align-items: center;
  font-size: 1.7rem;
  line-height: 1.2;
}

dl {
  display: flex;
  gap: 1.25rem;
  margin: 0;
}

dt {
  color: var(--muted-foreground);
  font-size: 0.8rem;
}

dd {
  margin: 0;
  font-size: 1.15rem;
  font-variant-numeric: tabular-nums;
  font-weight: 700;
}

.parcels dd {
  color: var(--parcel-ink);
}

.clues {
  display: grid;
  gap: 0.4rem;
  margin: 0;
  padding: 0;
  outline: 0;
  list-style: none;
}

.clues li {
  display: grid;
  grid-template-columns: auto minmax(0, 1fr);
  gap: 0.6rem;
  margin: 0;
  padding: 0.65rem 0.8rem;
  border-radius: var(--radius);
  background: var(--paper);
}

.clues li > :global(svg) {
  margin-top: 0.2rem;
  color: var(--primary-text);
}

.clues h3 {
  font-family: inherit;
  font-size: 0.98rem;
}

.clues p {
  color: var(--muted-foreground);
  font-size: 0.9rem;
  overflow-wrap: anywhere;
}

.clues button {
  margin-top: 0.5rem;
  border: 1px solid var(--primary-text);
  background: var(--card);
  color: var(--primary-text);
}
