@import "stet/look";

@palette {
  color: #17634a;
  gray: warm;
}

:root {
  --font-heading: "Iowan Old Style", Charter, Georgia, "Liberation Serif", serif;
  --font-slip: ui-monospace, "SF Mono", Menlo, Consolas, "Liberation Mono", monospace;
  --paper: light-dark(#f5f2ea, #151412);
  --parcel-ink: light-dark(#85560f, #e6bd72);
}

body {
  max-width: 84rem;
  margin-inline: auto;
  padding: 0 clamp(0.75rem, 2vw, 1.5rem) 3rem;
}

html,
body {
  background: var(--paper);
}

.top {
  display: flex;
  flex-wrap: wrap;
  gap: 0.5rem 1.5rem;
  align-items: center;
  padding-block: 0.75rem;
}

.top h1 {
  display: flex;
  gap: 0.5rem;
  align-items: center;
  margin: 0;
  color: var(--primary-text);
  font-size: 1.5rem;
}

.top .actions {
  display: flex;
  gap: 0.4rem;
  margin-inline-start: auto;
}

body > .alert {
  margin-bottom: 0.9rem;
}

main,
main > [role="tabpanel"] {
  margin: 0;
  padding: 0;
}

.desk {
  display: grid;
  grid-template-columns: minmax(0, 1fr);
  gap: 1.25rem;
  align-items: start;
}

.results {
  display: grid;
  grid-template-columns: minmax(0, 1fr);
  gap: 0.9rem;
}

.panel {
  display: grid;
  grid-template-columns: minmax(0, 1fr);
  gap: 0.75rem;
  align-content: start;
  padding: 0.9rem 1rem 1rem;
  border: 1px solid var(--border);
  border-radius: var(--radius);
  background: var(--card);
}

.panel :is(h2, h3, p):not(dialog *) {
  margin: 0;
}

h2 {
  font-family: var(--font-heading);
}

.panel > header {
  display: flex;
  flex-wrap: wrap;
  gap: 0 0.5rem;
  align-items: center;
  justify-content: space-between;
}

.panel > header > h2 {
  display: flex;
  flex: 1 1 auto;
  gap: 0.4rem;
  align-items: center;
  font-size: 1.15rem;
}

.panel > header strong {
  font-size: 1.15rem;
  font-variant-numeric: tabular-nums;
}

.pair {
  display: grid;
  grid-template-columns: repeat(auto-fit, minmax(min(16rem, 100%), 1fr));
  gap: 0.9rem;
}

@media (width >= 70rem) {
  .desk {
    grid-template-columns: minmax(0, 1fr) minmax(0, 1.05fr);
  }
}
