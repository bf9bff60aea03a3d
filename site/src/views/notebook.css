.notebook {
  display: grid;
  grid-template: auto minmax(0, 1fr) / minmax(0, 1fr);
  border-inline-start: var(--hairline);
}

.notebook :global([role="tablist"]) {
  margin: 0;
  padding: 0.3rem 1.25rem 0;
}

.leaf {
  display: grid;
  align-content: start;
  gap: 1rem;
  margin: 0;
  padding: 1rem 1.25rem;
  overflow-y: auto;
}

@media (width < 56rem) {
  .notebook {
    border-inline-start: 0;
    border-top: var(--hairline);
  }
}

@media (width < 36rem) {
  .leaf, .notebook :global([role="tablist"]) { padding-inline: 0.75rem }
}
