.timeline {
  display: flex;
  align-items: center;
  gap: 0.6rem;
  height: 2.75rem;
  padding-inline: 1.25rem;
  border-top: var(--hairline);
  outline: none;
}

p, label { margin: 0 }
p { color: var(--muted-foreground) }

/* A fixed width keeps the slider still under the pointer as the numbers change. */
label {
  flex: none;
  width: 9.2em;
  font-variant-numeric: tabular-nums;
  white-space: nowrap;
}

input {
  flex: 1;
  min-width: 0;
  height: 2.25rem;
  margin: 0;
  touch-action: pan-y;
}

.idle { visibility: hidden }

button[aria-pressed="true"] {
  background: var(--food);
  color: var(--background);
}

@media (width < 36rem) {
  .timeline {
    display: grid;
    grid-template-columns: minmax(0, 1fr) auto;
    align-content: center;
    row-gap: 0;
    height: 3.25rem;
    padding-inline: 0.75rem;
  }

  label { font-size: 0.75rem }
  input { height: 1.75rem }
  button { grid-area: 1 / 2 / 3 }
}
