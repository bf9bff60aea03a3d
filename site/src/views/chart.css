h3 { margin: 0 }

svg {
  display: block;
  width: 100%;
  max-width: 26rem;
  overflow: visible;
}

text {
  fill: var(--muted-foreground);
  font-size: 11px;
}

line.level { stroke: color-mix(in srgb, var(--muted-foreground) 30%, transparent) }

polyline {
  fill: none;
  stroke-width: 2;
  stroke-linejoin: round;
}

.own { stroke: var(--bud) }
.shown { stroke: white }
circle { fill: white }

polygon { fill: color-mix(in srgb, var(--food) 12%, transparent) }
.thinning { stroke: color-mix(in srgb, var(--food) 35%, transparent) }
.swarm { fill: var(--food) }
