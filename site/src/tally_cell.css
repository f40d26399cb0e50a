.total {
  display: flex;
  gap: 0.25rem;
  align-items: center;
  justify-content: space-between;
  width: 100%;
  height: 1.6rem;
  min-height: 0;
  padding: 0 0.35rem;
  border: 1px solid transparent;
  border-radius: 4px;
  font-weight: 500;
}

.total:hover,
.total[tabindex="0"] {
  border-color: color-mix(in srgb, var(--input) 70%, transparent);
  background: var(--card);
}

.total small {
  display: flex;
  gap: 0.2rem;
  align-items: center;
  font-weight: 400;
}

.tally {
  width: 32rem;
  font-weight: 400;
  text-align: left;
}

form {
  display: flex;
  flex-flow: row wrap;
  gap: 0.5rem;
  align-items: end;
}

form button {
  align-self: end;
}

form label {
  flex: 1 1 7rem;
}

.lines {
  height: 12rem;
  padding: 0.25rem 0.25rem 0.25rem 0.75rem;
  overflow: auto;
  border-radius: var(--radius);
  background: var(--paper);
  font-family: var(--font-slip);
  list-style: none;
}

.lines li {
  display: flex;
  gap: 0.75rem;
  align-items: center;
  min-height: 2.1rem;
  margin: 0;
}

.lines span {
  flex: 1;
  overflow-wrap: anywhere;
}

.words {
  display: flex;
  flex: 1;
  gap: 0 0.75rem;
  align-items: center;
  justify-content: end;
}

.buttons {
  display: flex;
}

footer {
  display: flex;
  align-items: center;
  justify-content: space-between;
}

@media (width < 40rem) {
  .total {
    height: 2.25rem;
    font-size: 1rem;
  }

  .lines li {
    gap: 0.25rem;
    font-size: 0.875rem;
  }

  /* A long name gets all the room beside the buttons, and its amount goes below it. */
  .words {
    flex-wrap: wrap;
    padding-block: 0.25rem;
  }

  .words span {
    flex-basis: auto;
  }
}
