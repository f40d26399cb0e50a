p {
  margin: 0;
}

ul {
  margin: 0.3rem 0 0;
  padding: 0;
  list-style: none;
  font-variant-numeric: tabular-nums;
}

li {
  display: grid;
  grid-template-columns: 2.9rem minmax(0, 1fr) auto;
  gap: 0.6rem;
  align-items: center;
  min-height: 1.8rem;
  margin: 0;
}

li > span:first-child {
  display: grid;
  place-items: center;
}

li > div {
  display: flex;
  flex-wrap: wrap;
  gap: 0 0.5rem;
  align-items: baseline;
}

b {
  font-weight: 500;
}
