ul,
li {
  margin: 0;
  padding: 0;
  list-style: none;
}

.tray {
  display: grid;
  gap: 0.4rem;
  padding: 0.5rem 0.5rem 0;
  border-radius: 0.5rem 0.5rem 0.3rem 0.3rem;
  background: #343b38;
  color: #f3f1ea;
}

/* The front of the drawer, with its lock. */
.tray::after {
  content: "";
  height: 0.9rem;
  margin: 0.1rem -0.5rem 0;
  border-radius: 0 0 0.3rem 0.3rem;
  background: radial-gradient(circle, #c9ccc7 0.2rem, transparent 0.25rem), #4b5450;
}

.tray ul {
  display: flex;
  flex-wrap: wrap;
  gap: 0.4rem;
}

.tray li {
  display: flex;
  flex: 1 1 4.2rem;
  flex-wrap: wrap;
  gap: 0.1rem 0.6rem;
  align-items: end;
  justify-content: center;
  padding: 0.35rem 0.25rem 0.45rem;
  border-radius: 0.35rem;
  background: #1c211f;
  box-shadow: inset 0 2px 5px #000a;
}

.tray b {
  font-size: 1.05rem;
  font-variant-numeric: tabular-nums;
  line-height: 1.8;
  white-space: nowrap;
}

.heap {
  --piece-size: 1.25rem;
  display: grid;
  padding-top: 16px;
}

.heap > span {
  display: grid;
  grid-area: 1 / 1;
}

.is-empty .heap {
  opacity: 0.35;
}

.envelope {
  border-color: color-mix(in srgb, var(--parcel-ink) 35%, transparent);
  background: light-dark(#f8ebcb, #2d2517);
}

.envelope header {
  color: var(--parcel-ink);
}

.contents {
  display: grid;
  gap: 0.2rem;
  font-variant-numeric: tabular-nums;
}

.contents li {
  display: grid;
  grid-template-columns: 2.9rem 1fr auto;
  gap: 0.6rem;
  align-items: center;
  min-height: 1.65rem;
}

.contents li > span {
  display: grid;
  place-items: center;
}

.contents small {
  font-size: 0.875rem;
}

.alert {
  display: block;
}

@media (width < 40rem) {
  .drawer header > :global(button) {
    order: 1;
  }

  .tray li {
    flex-direction: column;
    align-items: center;
    justify-content: end;
  }
}

@media print {
  .tray,
  .tray li {
    background: none;
    box-shadow: none;
    color: inherit;
  }

  .tray {
    padding: 0;
  }

  .tray li {
    border: 1px solid var(--input);
  }

  .tray::after {
    display: none;
  }
}
