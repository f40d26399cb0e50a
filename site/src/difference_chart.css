.chart {
  display: grid;
  grid-template-columns: auto minmax(0, 1fr);
  gap: 0.75rem;
  height: 10rem;
}

.axis {
  display: grid;
  align-content: space-between;
  color: var(--muted-foreground);
  text-align: right;
}

.bars {
  display: flex;
  margin-block: 0.55rem;
  border-block: 1px dashed var(--border);
  background: linear-gradient(var(--input), var(--input)) center / 100% 1px no-repeat;
}

.bars button {
  position: relative;
  flex: 1 1 0;
  min-width: 0;
  height: auto;
  padding: 0;
}

.bars button:hover {
  background: color-mix(in srgb, var(--foreground) 6%, transparent);
}

/* A shift that balanced is a sliver on the line. */
.bars span {
  position: absolute;
  top: calc(50% - 1.5px);
  left: 50%;
  width: min(70%, 2.5rem);
  min-height: 3px;
  border-radius: 2px;
  background: var(--success-mark);
  translate: -50%;
  print-color-adjust: exact;
}

.bars .over {
  top: auto;
  bottom: 50%;
  background: var(--warning-mark);
}

.bars .short {
  top: 50%;
  background: var(--destructive);
}
