.sheet {
  width: 100%;
  margin: 0;
  border: 1px solid var(--border);
  border-collapse: separate;
  border-spacing: 0;
  border-radius: var(--radius);
  background: var(--card);
  font-variant-numeric: tabular-nums;
  table-layout: fixed;
}

th,
td {
  height: 1.95rem;
  padding: 0 0.6rem;
  border: 0;
  border-top: 1px solid color-mix(in srgb, var(--border) 60%, transparent);
  vertical-align: middle;
}

td {
  border-left: 1px solid var(--border);
  text-align: right;
}

tbody th {
  color: var(--foreground);
  font-size: 0.875rem;
  font-weight: 400;
  text-align: left;
  white-space: nowrap;
}

td.open {
  background: var(--selected);
}

thead :is(th, td) {
  position: sticky;
  z-index: 1;
  top: 0;
  height: 3.2rem;
  border-top: 0;
  border-bottom: 1px solid var(--border);
  background: var(--card);
}

thead td {
  width: 11.25rem;
  border-left: 0;
  border-top-left-radius: var(--radius);
}

thead th {
  padding: 0;
  border-left: 1px solid var(--border);
}

thead th:last-child {
  border-top-right-radius: var(--radius);
}

thead th button {
  display: grid;
  gap: 0;
  grid-template-columns: minmax(0, 1fr);
  align-content: center;
  width: 100%;
  height: 100%;
  padding: 0 0.6rem;
  background: none;
  color: var(--foreground);
  text-align: right;
}

thead th button > * {
  overflow: hidden;
  color: inherit;
  text-overflow: ellipsis;
  white-space: nowrap;
}

/* A date wraps, since it's the year that would be cut off. */
thead th button > small {
  line-height: 1.2;
  white-space: normal;
}

thead th span {
  font-size: 1rem;
  font-weight: 650;
}

thead th span > :global(svg) {
  width: 0.8em;
  height: 0.8em;
  margin-right: 0.25em;
  vertical-align: baseline;
}

thead th.open {
  background: var(--primary);
}

thead th.open button {
  outline-color: currentColor;
  outline-offset: -4px;
  color: var(--primary-foreground);
}

.paging,
.piece {
  display: flex;
  gap: 0.5rem;
  align-items: center;
}

.paging {
  text-align: left;
}

.piece > span {
  display: grid;
  place-items: center;
  width: 2.9rem;
}

.count {
  display: grid;
  grid-template-columns: minmax(0, 1fr) minmax(3.3rem, auto);
  gap: 0.25rem;
  align-items: center;
  margin-left: -0.35rem;
}

.count small {
  font-size: 0.78rem;
  text-align: right;
}

:is(.count, .entry) > :global(input) {
  width: 100%;
  height: 1.6rem;
  min-height: 0;
  padding: 0 0.35rem;
  border: 1px solid transparent;
  border-radius: 4px;
  background: none;
  box-shadow: none;
  font-variant-numeric: inherit;
  font-weight: 500;
  scroll-margin-block: 5rem;
  text-align: right;
}

:is(.open .count, .open.entry) > :global(input),
:is(.count, .entry) > :global(input:hover) {
  border-color: color-mix(in srgb, var(--input) 70%, transparent);
  background: var(--card);
}

.sheet :is(.count, .entry) > :global(input[readonly]) {
  border-color: transparent;
  background: none;
  color: inherit;
}

:is(.count, .entry) > :global(input:focus) {
  outline: 2px solid var(--ring);
  outline-offset: -1px;
}

.sheet :is(.count, .entry) > :global(input[aria-invalid="true"]) {
  border-color: var(--destructive);
  outline-color: var(--destructive);
  background: var(--destructive-soft);
}

.sum :is(th, td) {
  border-top-color: var(--input);
  font-weight: 700;
}

td.entry {
  padding-inline: 0.25rem;
}

tbody + tbody tr:first-child > * {
  border-top: 0.4rem solid var(--paper);
  height: 2.4rem;
}

th i {
  display: inline-block;
  width: 1em;
  color: var(--muted-foreground);
  font-style: normal;
}

/* A phone or a sheet of paper has room for one shift. */
@media print, (width < 40rem) {
  td:not(.open, :first-child),
  thead th:not(.open) {
    display: none;
  }
}

@media print {
  .paging {
    display: none;
  }

  thead th.open {
    background: var(--selected);
  }

  thead th.open button {
    color: var(--foreground);
  }
}

@media screen and (width < 40rem) {
  th,
  td {
    height: 2.7rem;
  }

  :is(.count, .entry) > :global(input) {
    height: 2.25rem;
    font-size: 1rem;
  }
}
