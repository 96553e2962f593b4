.frame {
  /* The cloth is as large as the window's height allows, once the rest has its room. */
  width: min(100%, max(34rem, (100dvh - 11.6rem - var(--guide-height)) * 1.6));
  margin-inline: auto;
  padding: 12px;
  border-radius: 5px;
  background: repeating-linear-gradient(97deg, #8a5a32 0 7px, #80522c 7px 11px, #93623a 11px 19px);
  box-shadow: inset 0 0 0 2px #5a3719, inset 0 0 0 4px #b07d4c80, 0 8px 22px #0007;
}

canvas {
  display: block;
  width: 100%;
  height: auto;
}

canvas.placing {
  cursor: crosshair;
}

/* The zoom buttons would cover a corner of the cloth, so they go at the end of the guide's line. */
.frame :global(.zoomable) {
  position: static;
}

.frame :global(.zoomable-buttons) {
  inset: calc(var(--guide-height) - 2.35rem) 0 auto auto;
}

@media (width < 40rem) {
  .frame {
    padding: 6px;
  }
}

/* The frame would clip the canvas's own focus ring. */
.frame:has(canvas:focus-visible) {
  outline: 2px solid var(--on-felt);
}
