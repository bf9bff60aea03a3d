.dock {
  display: grid;
  grid-template-columns: minmax(0, 1fr);
  gap: 0.6rem;
  padding: 0.7rem 1.25rem 0.9rem;
  border-top: var(--hairline);
  outline: none;
}

.beads, .bead { --bead-height: 4.4rem }

/* A bead has one size for each range of widths. From 36rem up, a full row may squeeze it. */
@media (width < 36rem) {
  .bead { --portrait-size: 2.4rem; width: 4.2rem; font-size: 0.7rem; align-content: end }
}

@media (36rem <= width < 78rem) {
  .bead { --portrait-size: 2.4rem; width: 3.5rem; font-size: 0.7rem; align-content: end }
}

@media (width >= 78rem) {
  .bead { --portrait-size: 3rem; width: 4.9rem; font-size: 0.75rem; align-content: center }
}

header, footer, .beads, .add-buttons, .helm, .dive-buttons {
  display: flex;
  flex-wrap: wrap;
  gap: 0.4rem;
}

header {
  align-items: baseline;
  gap: 0 0.75rem;
}

h2, p { margin: 0 }
p { color: var(--muted-foreground) }

.hints { display: grid }
.hints p { grid-area: 1 / 1 }

.beads {
  min-height: var(--bead-height);
  margin: 0;
  padding: 0;
  list-style: none;
}

.bead {
  position: relative;
  display: grid;
  justify-content: center;
  justify-items: center;
  height: var(--bead-height);
  border: 1px solid color-mix(in srgb, var(--kind) 40%, transparent);
  border-radius: 0.7rem;
  background: color-mix(in srgb, var(--kind) 7%, var(--background));
  color: var(--kind);
  transition: opacity 0.2s, box-shadow 0.2s;
}

.waiting { opacity: 0.6 }

.bead[aria-current="true"] {
  opacity: 1;
  box-shadow: 0 0 0.8rem -0.1rem var(--kind);
}

.dock :global(.sortable-row) {
  position: relative;
  padding: 0;
  border: 0;
  border-radius: 0.7rem;
}

.remove, .dock :global(.sortable-handle) {
  position: absolute;
  inset: 0 0 auto auto;
  display: grid;
  place-content: center;
  width: 1.5rem;
  height: 1.5rem;
  min-height: 0;
  color: var(--muted-foreground);
}

.dock :global(.sortable-handle) {
  inset: 0 auto auto 0;
  z-index: 1;
  min-width: 0;
  margin: 0;
  padding: 0.375rem;
}

.remove:hover { color: var(--hunger) }

.add {
  border-color: color-mix(in srgb, var(--kind) 45%, transparent);
  color: var(--kind);
}

.primary {
  min-width: 9rem;
  font-weight: 600;
}

.helm { margin-inline-start: auto }
.idle { visibility: hidden }

.fast[aria-pressed="true"] {
  background: var(--food);
  color: var(--background);
}

/* A second row would move the buttons, so the members squeeze into one. */
@media (width >= 36rem) {
  .beads {
    flex-wrap: nowrap;
    gap: min(0.4rem, 0.6%);
  }

  .bead, .dock :global(.sortable-row) {
    flex: 0 1 auto;
    min-width: 0;
  }

  .bead {
    container-type: inline-size;
    max-width: 100%;
  }

  .name { font-size: min(1em, 22cqi) }
}

/* A phone needs more rows, so there they grow below the main button and those that add. */
@media (width < 36rem) {
  .dock { padding-inline: 0.75rem }

  footer button {
    flex: auto;
    padding-inline: 0.5rem;
  }

  footer, .helm { display: contents }
  .primary { order: -1 }
  .beads, .dive-buttons { order: 1 }
}
