.banking {
  display: grid;
  grid-template-columns: minmax(0, 1fr);
  gap: 0.9rem 1.25rem;
  align-items: start;
}

.next > header {
  row-gap: 0.5rem;
  padding-bottom: 0.75rem;
  border-bottom: 1px solid var(--border);
}

.next .row {
  gap: 0.25rem 1.25rem;
}

footer {
  display: flex;
  flex-wrap: wrap;
  gap: 0.75rem;
  align-items: center;
  justify-content: end;
}

.reason,
.covers {
  display: block;
  flex: 1 1 18rem;
}

.reason ul {
  margin: 0.25rem 0 0;
}

@media screen and (width >= 60rem) {
  .banking {
    grid-template-rows: auto 1fr;
    grid-template-columns: 26rem minmax(0, 1fr);
  }

  .next {
    grid-area: 1 / 2 / span 2;
  }
}

/* On paper there's only the slip, which is a past trip's if that's open. */
@media print {
  .banking > :global(.past),
  .banking:has(> :global(dialog)) > .next,
  .safe,
  .next > :is(header, footer) {
    display: none;
  }

  .next {
    padding: 0;
    border: 0;
  }
}
