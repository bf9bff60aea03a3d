.stage {
  position: relative;
  min-height: 22rem;
}

canvas {
  position: absolute;
  width: 100%;
  height: 100%;
}
