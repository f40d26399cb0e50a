.bill,
.coin {
  display: inline-grid;
  flex: none;
  place-items: center;
  color: #20281f;
  font-weight: 700;
  line-height: 1;
  print-color-adjust: exact;
}

.bill {
  width: 2.9rem;
  height: 1.45rem;
  border: 1px solid #0004;
  border-radius: 2px;
  outline: 1px solid #fff9;
  outline-offset: -4px;
  font-size: 0.72rem;
}

.coin {
  width: 1.65rem;
  height: 1.65rem;
  border: 1px solid #0005;
  border-radius: 50%;
  background-image: linear-gradient(135deg, #fff8, transparent 55%, #0001);
  font-size: 0.62rem;
  letter-spacing: -0.03em;
}
