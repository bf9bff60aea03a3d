canvas {
  flex: none;
  width: var(--portrait-size, 3rem);
  height: var(--portrait-size, 3rem);
  mask-image: radial-gradient(closest-side, black 85%, transparent);
}
