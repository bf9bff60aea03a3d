h3 { margin: 0 }

svg {
  display: block;
  width: 100%;
  max-width: 26rem;
  overflow: visible;
}

text {
  fill: var(--muted-foreground);
  font-size: 11px;
}

line.level { stroke: color-mix(in srgb, var(--muted-foreground) 30%, transparent) }

polyline {
  fill: none;
  stroke: currentColor;
  stroke-width: 2;
  stroke-linejoin: round;
}

.own { color: var(--bud) }

.rival {
  color: var(--rival);
  stroke-dasharray: 5 4;
}

.shown { stroke: white }
circle { fill: white }

polygon { fill: color-mix(in srgb, var(--food) 12%, transparent) }
.thinning { stroke: color-mix(in srgb, var(--food) 35%, transparent) }
.swarm { fill: var(--food) }

ul {
  display: flex;
  flex-wrap: wrap;
  gap: 0 1rem;
  margin: 0.2rem 0 0;
  padding: 0;
  font-size: 0.75rem;
}

li {
  display: flex;
  align-items: center;
  gap: 0.4rem;
  margin: 0;
}

li::before {
  content: "";
  width: 1.4rem;
  border-top: 2px solid;
}

li.rival::before { border-top-style: dashed }
