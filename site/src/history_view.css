.history {
  display: grid;
  grid-template-columns: minmax(0, 1fr);
  gap: 0.9rem;
}

select {
  width: auto;
}

.stats.panel {
  grid-template-columns: repeat(auto-fit, minmax(8.5rem, 1fr));
  margin: 0;
}

.stats > div {
  padding: 0;
  border: 0;
}

section.panel {
  --background: var(--card);
}

.parcels {
  color: var(--parcel-ink);
}
