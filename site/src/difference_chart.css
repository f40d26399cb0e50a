.chart {
  display: grid;
  grid-template-columns: auto minmax(0, 1fr);
  grid-template-rows: 10rem auto;
  column-gap: 0.75rem;
}

.axis {
  display: grid;
  align-content: space-between;
  color: var(--muted-foreground);
  text-align: right;
}

.bars {
  display: flex;
  margin-block: 0.55rem;
  border-block: 1px dashed var(--border);
  background: linear-gradient(var(--input), var(--input)) center / 100% 1px no-repeat;
}

.bars button {
  position: relative;
  flex: 1 1 0;
  min-width: 0;
  height: auto;
  padding: 0;
}

.bars button:hover {
  background: color-mix(in srgb, var(--foreground) 6%, transparent);
}

/* A shift that balanced is a sliver on the line. */
.bars span {
  position: absolute;
  top: calc(50% - 1.5px);
  left: 50%;
  width: min(70%, 2.5rem);
  min-height: 3px;
  border-radius: 2px;
  background: var(--success-mark);
  translate: -50%;
  print-color-adjust: exact;
}

.bars .over {
  top: auto;
  bottom: 50%;
  background: var(--warning-mark);
}

.bars .short {
  top: 50%;
  background: var(--destructive);
}

.dates {
  display: flex;
  grid-column: 2;
  margin-top: -0.55rem;
}

.dates > * {
  flex-basis: 0;
  min-width: 0;
}

/* A tick joins each date to its bar. */
.dates small {
  padding-top: 0.45rem;
  background: linear-gradient(var(--input), var(--input)) top / 1px 0.35rem no-repeat;
  color: var(--muted-foreground);
  font-size: 0.75rem;
  line-height: 1.2;
  text-align: center;
  print-color-adjust: exact;
}

.dates.narrow {
  display: none;
}

@media (width < 40rem) {
  .dates.wide {
    display: none;
  }

  .dates.narrow {
    display: flex;
  }
}
