.wanted {
  display: grid;
  grid-template-columns: repeat(auto-fill, minmax(7.5rem, 1fr));
  gap: 0.5rem 0.75rem;
}

.wanted > div {
  display: grid;
  grid-template-columns: 2.9rem minmax(0, 1fr);
  gap: 0.4rem;
  place-items: center;
}

.wanted span {
  display: grid;
}

.wanted input {
  width: 100%;
  text-align: right;
}
