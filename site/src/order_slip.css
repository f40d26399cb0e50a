ul {
  margin: 0;
  padding: 0.5rem 0;
  border-block: 1px dashed var(--input);
  font-family: var(--font-slip);
  list-style: none;
}

li {
  display: grid;
  grid-template-columns: 1fr auto minmax(4.5rem, auto);
  gap: 0 0.75rem;
  align-items: baseline;
  margin: 0;
  padding-block: 0.15rem;
}

b {
  text-align: right;
}

footer {
  display: flex;
  flex-wrap: wrap;
  gap: 0.5rem;
  align-items: center;
}

footer p {
  flex: 1 1 14rem;
  font-size: 0.85rem;
}

footer button {
  flex: none;
}

@media (width < 40rem) {
  li {
    grid-template-columns: 1fr auto;
  }

  li small {
    grid-row: 2;
  }
}
