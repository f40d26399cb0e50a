.slip {
  display: grid;
  grid-template-columns: minmax(0, 1fr);
  gap: 0.75rem;
}

header {
  display: flex;
  flex-wrap: wrap;
  gap: 0.25rem 1rem;
  align-items: center;
  justify-content: space-between;
}

h2,
h3,
p,
dd {
  margin: 0;
}

h3 {
  font-size: 1rem;
}

dl {
  display: flex;
  flex-wrap: wrap;
  gap: 0 1.5rem;
  margin: 0;
}

dt {
  color: var(--muted-foreground);
  font-size: 0.8rem;
}

dd {
  font-size: 1.4rem;
  font-weight: 700;
}

.parts {
  column-gap: 2rem;
  columns: 18rem 2;
}

section {
  padding-block: 0.5rem 0.9rem;
  border-top: 1px dashed var(--input);
  break-inside: avoid;
}

.unbought header {
  color: var(--parcel-ink);
}

dd,
strong {
  font-variant-numeric: tabular-nums;
}
