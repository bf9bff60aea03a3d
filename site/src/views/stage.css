.stage {
  position: relative;
  min-height: 22rem;
}

canvas {
  position: absolute;
  width: 100%;
  height: 100%;
  outline-offset: -2px;
  touch-action: pan-y;
}

@media (width < 56rem) {
  .stage { height: 28rem }
}
