@import "stet/look";

@palette {
  color: #17634a;
  gray: warm;
}

:root {
  --font-heading: "Iowan Old Style", Charter, Georgia, "Liberation Serif", serif;
  --font-slip: ui-monospace, "SF Mono", Menlo, Consolas, "Liberation Mono", monospace;
  --paper: light-dark(#f5f2ea, #151412);
  --parcel-ink: light-dark(#85560f, #e6bd72);
}

body {
  max-width: 84rem;
  margin-inline: auto;
  padding: 0 clamp(0.75rem, 2vw, 1.5rem) 3rem;
}

html,
body {
  background: var(--paper);
}

.top {
  display: flex;
  flex-wrap: wrap;
  gap: 0.5rem 1.5rem;
  align-items: center;
  padding-block: 0.75rem;
}

.top h1 {
  display: flex;
  gap: 0.5rem;
  align-items: center;
  margin: 0;
  color: var(--primary-text);
  font-size: 1.5rem;
}

.top .actions {
  display: flex;
  gap: 0.4rem;
  margin-inline-start: auto;
}

body > .alert {
  margin-bottom: 0.9rem;
}

/* A long name with no spaces mustn't push Undo out of its message. */
.toast {
  overflow-wrap: anywhere;
}

main,
main > [role="tabpanel"] {
  margin: 0;
  padding: 0;
}

.desk {
  display: grid;
  grid-template-columns: minmax(0, 1fr);
  gap: 0.9rem 1.25rem;
  align-items: start;
}

.results {
  display: grid;
  grid-template-columns: minmax(0, 1fr);
  gap: 0.9rem;
}

.panel {
  display: grid;
  grid-template-columns: minmax(0, 1fr);
  gap: 0.75rem;
  align-content: start;
  padding: 0.9rem 1rem 1rem;
  border: 1px solid var(--border);
  border-radius: var(--radius);
  background: var(--card);
}

.panel :is(h2, h3, p):not(dialog *) {
  margin: 0;
}

h2 {
  font-family: var(--font-heading);
}

.panel > header {
  display: flex;
  flex-wrap: wrap;
  gap: 0 0.5rem;
  align-items: center;
  justify-content: space-between;
}

.panel > header > h2 {
  display: flex;
  flex: 1 1 auto;
  gap: 0.4rem;
  align-items: center;
  font-size: 1.15rem;
}

.panel > header strong {
  font-size: 1.15rem;
  font-variant-numeric: tabular-nums;
}

.pair {
  display: grid;
  grid-template-columns: repeat(auto-fit, minmax(min(16rem, 100%), 1fr));
  gap: 0.9rem;
}

.note {
  gap: 0.4rem;
}

@media print, (width >= 70rem) {
  .desk {
    grid-template-rows: auto 1fr;
    grid-template-columns: minmax(0, 1fr) minmax(0, 1.05fr);
  }

  .results {
    grid-area: 1 / 2 / span 2;
  }
}

/* A new shop's only column would be far too wide for its numbers. */
@media screen and (width >= 70rem) {
  .desk:has(.sheet thead th:only-of-type) {
    grid-template-columns: 26rem minmax(0, 1fr);
  }
}

@media (width < 40rem) {
  .top {
    column-gap: 0.25rem;
  }

  .top h1 {
    font-size: 1.2rem;
  }

  .top [role="tablist"] {
    order: 1;
    width: 100%;
  }

  .top .actions {
    gap: 0;
  }

  /* At the bottom, a move's message would put its Undo over the list's Done. */
  .tally .toasts {
    --toasts-inset: 1rem 1rem auto auto;
  }
}

/* On paper, the open shift fits on one sheet, to go in the bank bag or the books. */
@media print {
  :root {
    --paper: #fff;
    color-scheme: light;
    font-size: 12px;
  }

  body {
    padding: 0;
  }

  .top :is(.actions, [role="tablist"]),
  .panel :is(header, footer, .clues) button,
  .note:has(:placeholder-shown) {
    display: none;
  }

  .desk {
    grid-template-columns: minmax(0, 2fr) minmax(0, 3fr);
  }

  .panel {
    break-inside: avoid;
  }
}
