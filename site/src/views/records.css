h3 { margin: 0 0 -0.5rem }
.alert { margin: 0 }

ul {
  margin: 0;
  padding: 0;
}

li {
  display: flex;
  align-items: center;
  gap: 0.5rem;
  margin: 0.2rem 0;
  color: var(--muted-foreground);
}

li span { flex: 1 }
li span::first-letter { text-transform: uppercase }
.won { color: var(--bud) }

.order { padding-top: 0.35rem }

.buttons {
  display: flex;
  gap: 0.25rem;
  margin-block: 0.35rem;
}

.rival {
  margin-inline-start: 0.5rem;
  color: var(--rival);
  line-height: 1;
}

button[aria-pressed="true"] {
  background: var(--rival);
  color: var(--background);
}
