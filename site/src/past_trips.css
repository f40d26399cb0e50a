.past {
  --background: var(--card);
}

.old-slip {
  width: 48rem;
}
