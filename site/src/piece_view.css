.bill,
.coin {
  --size: var(--piece-size, 1rem);
  display: inline-grid;
  flex: none;
  place-items: center;
  color: #20281f;
  font-size: calc(var(--size) * 0.7);
  font-weight: 700;
  line-height: 1;
  print-color-adjust: exact;
}

.bill {
  width: calc(var(--size) * 2.9);
  height: calc(var(--size) * 1.45);
  border: 1px solid #0004;
  border-radius: 2px;
  outline: 1px solid #fff9;
  outline-offset: -4px;
}

.coin {
  width: calc(var(--size) * 1.65);
  height: calc(var(--size) * 1.65);
  border: 1px solid #0005;
  border-radius: 50%;
  background-image: linear-gradient(135deg, #fff8, transparent 55%, #0001);
  letter-spacing: -0.03em;
}
