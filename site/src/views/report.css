h3 { margin: 0 0 0.4rem }
p { margin: 0 }

.caught { color: var(--food) }

ul, ol {
  margin: 0;
  padding: 0;
  font-variant-numeric: tabular-nums;
}

li {
  display: flex;
  align-items: center;
  justify-content: space-between;
  margin: 0;
}

.moments button {
  justify-content: space-between;
  width: 100%;
  margin-bottom: 2px;
  text-align: start;
  white-space: normal;
}

.moments span { white-space: nowrap }
.moments [aria-current="true"] { border-color: var(--food) }

.fan {
  display: grid;
  grid-template-columns: minmax(0, 1fr) 11rem;
  gap: 0.5rem;
}

/* The canvas's six ribbons end at the list's six rows. */
canvas {
  width: 100%;
  height: 10.5rem;
}

.fates li { height: 1.75rem }

.hauls li {
  flex-wrap: wrap;
  margin-bottom: 0.4rem;
}

.track {
  width: 100%;
  background: var(--border);
}

.track div {
  height: 4px;
  background: var(--food);
}
