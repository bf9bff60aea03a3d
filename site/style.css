@import "stet/look";

@palette { color: #54d6ff; gray: cool }

:root {
  --font-heading: "Iowan Old Style", Palatino, Georgia, "Liberation Serif", serif;

  /* src/draw/paint.stet repeats these colors. */
  --swimmer: rgb(84 214 255);
  --feeder: rgb(255 128 200);
  --float: rgb(176 160 255);
  --food: rgb(255 209 102);
  --hunger: rgb(255 84 72);
  --bud: rgb(126 240 176);

  --panel: #06111f;
  --hairline: 1px solid #16293d;
}

.app {
  display: grid;
  grid-template-rows: auto 1fr auto;
  height: 100dvh;
  background: var(--panel);
}

.masthead {
  display: flex;
  flex-wrap: wrap;
  align-items: center;
  gap: 0.5rem 1.25rem;
  padding: 0.6rem 1.25rem;
  border-bottom: var(--hairline);
}

h1 {
  margin: 0;
  font-size: 1.7rem;
  font-style: italic;
  font-weight: 400;
}
