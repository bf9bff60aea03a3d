.verdict {
  display: grid;
  gap: 0.35rem;
}

header {
  display: flex;
  align-items: center;
  gap: 0.5rem;
}

button { margin-inline-start: auto }
h2, p { margin: 0 }
h2 { font: 1.45rem / 1.15 var(--font-heading) }

.advice {
  padding: 0.5rem 0.75rem;
  border-radius: 0.5rem;
  background: color-mix(in srgb, var(--bud) 10%, transparent);
  color: var(--bud);
}

.letters {
  display: inline-flex;
  gap: 1px;
  vertical-align: text-bottom;
}

.letters span {
  width: 0.8rem;
  border-radius: 0.3rem;
  background: var(--kind);
  color: var(--background);
  font: 700 0.7rem / 1.1rem var(--font-sans);
  text-align: center;
}
