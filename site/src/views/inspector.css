.inspector {
  position: absolute;
  inset: 0.5rem 0.6rem auto auto;
  width: min(24rem, 100% - 1.2rem);
  padding: 0.35rem 0.8rem;
  border: var(--hairline);
  border-radius: 0.6rem;
  background: var(--background);
  pointer-events: none;
}

h3, dl, dd { margin: 0 }
h3 { color: var(--kind) }
small { font-weight: 400 }
dt { font-size: 0.75rem }

dl {
  display: grid;
  grid-template-columns: repeat(5, 1fr);
  gap: 0;
  font-variant-numeric: tabular-nums;
}
