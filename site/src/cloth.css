.frame {
  padding: 12px;
  border-radius: 5px;
  background: repeating-linear-gradient(97deg, #8a5a32 0 7px, #80522c 7px 11px, #93623a 11px 19px);
  box-shadow: inset 0 0 0 2px #5a3719, inset 0 0 0 4px #b07d4c80, 0 8px 22px #0007;
}

canvas {
  display: block;
  width: 100%;
  height: auto;
}

canvas.placing {
  cursor: crosshair;
}

/* The zoom buttons would cover a corner of the cloth, so they go above the frame. */
.frame :global(.zoomable-buttons) {
  inset: auto -12px calc(100% + 1.65rem) auto;
}
