@import "stet/look";

@palette { color: #54d6ff; gray: cool }

:root {
  --background: light-dark(white, #06111f);
  --font-heading: "Iowan Old Style", Palatino, Georgia, "Liberation Serif", serif;

  /* src/draw/paint.stet repeats these colors. */
  --swimmer: rgb(84 214 255);
  --feeder: rgb(255 128 200);
  --float: rgb(176 160 255);
  --food: rgb(255 209 102);
  --hunger: rgb(255 84 72);
  --bud: rgb(126 240 176);

  --rival: rgb(255 170 120);
}

/* The deep sea is dark, whatever the device prefers. */
.app.dark {
  --card: #0b1a2c;
  --popover: #0b1a2c;
  --muted: #0f2136;
  --muted-foreground: #a2b8cc;
  --secondary: #0f2136;
  --accent: #152b44;
  --border: #1a3049;
  --hairline: 1px solid var(--border);

  background: var(--background);
}

/* A wide window holds everything at once. In a narrow one, the parts are stacked and it scrolls. */
@media (width >= 56rem) {
  .app {
    display: grid;
    grid-template:
      "masthead masthead" auto
      "stage    notebook" 1fr
      "timeline notebook" auto
      "dock     notebook" auto / minmax(0, 1fr) 22.5rem;
    height: 100dvh;
    min-height: 40.5rem;
  }

  .masthead { grid-area: masthead }
  .stage { grid-area: stage }
  .timeline { grid-area: timeline }
  .dock { grid-area: dock }
  .notebook { grid-area: notebook }
}

.swimmer { --kind: var(--swimmer) }
.feeder { --kind: var(--feeder) }
.float { --kind: var(--float) }

.masthead {
  display: flex;
  flex-wrap: wrap;
  align-items: center;
  gap: 0.5rem 1.25rem;
  padding: 0.6rem 1.25rem;
  border-bottom: var(--hairline);
}

h1 {
  margin: 0;
  font-size: 1.7rem;
  font-style: italic;
  font-weight: 400;
}

.masthead p {
  flex: auto;
  margin: 0;
  color: var(--muted-foreground);
}

@media (width < 36rem) {
  .masthead {
    flex-direction: column;
    gap: 0.2rem;
    padding-inline: 0.5rem;
    text-align: center;
  }

  /* A sea's name takes two lines where the three don't fit on one. */
  .masthead .segmented button {
    flex: auto;
    padding-inline: 0.5rem;
    font-size: 0.875rem;
    white-space: normal;
  }
}
