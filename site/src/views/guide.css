p, h3 { margin: 0 }
p, small { color: var(--muted-foreground) }
b { color: var(--foreground) }
small { font-weight: 400 }

article {
  --portrait-size: 3.5rem;
  display: flex;
  gap: 0.6rem;
}

h3 { color: var(--kind) }
.food { color: var(--food) }
.hunger { color: var(--hunger) }
