.past {
  --background: var(--card);
}

.old-slip {
  width: 48rem;
}

@media print {
  .old-slip {
    width: auto;
  }

  footer {
    display: none;
  }
}
