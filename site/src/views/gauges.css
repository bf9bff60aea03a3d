/* The final picture keeps clear of these. If the top inset or a font size changes, so do
   gauges_text_depth and gauges_depth, in draw/layout.stet. */
.gauges {
  position: absolute;
  inset: 0.8rem 1.25rem auto;
  display: flex;
  justify-content: space-between;
  gap: 1rem;
  color: #b4cde3;
  pointer-events: none;
}

p, dl, dd { margin: 0 }

.headline {
  color: white;
  font: 2.1rem / 1.1 var(--font-heading);
  font-variant-numeric: lining-nums tabular-nums;
}

.length {
  display: flex;
  align-items: center;
  gap: 0.6rem;
}

.length .headline { white-space: nowrap }

.standing {
  color: var(--rival);
  line-height: 1.15;
}

.readings { text-align: end }

dl {
  display: flex;
  justify-content: end;
  gap: 1.25rem;
}

dt {
  color: inherit;
  font-size: 0.75rem;
}

dd {
  color: white;
  font-variant-numeric: tabular-nums;
  white-space: nowrap;
}

.stalled { color: var(--food) }
.starving, .broken { color: #ff9088 }

@media (width < 36rem) {
  .gauges {
    inset: 0.6rem 0.75rem auto;
    font-size: 0.75rem;
  }

  .headline { font-size: 1.7rem }
}
