canvas {
  display: block;
  width: 100%;
  height: auto;
}

canvas.placing {
  cursor: crosshair;
}
