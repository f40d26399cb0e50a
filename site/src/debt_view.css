.debt {
  display: flex;
  gap: 0.4rem;
  align-items: center;
  color: var(--parcel-ink);
  font-weight: 650;
}
