.frame {
  --wood: 12px;

  /* The cloth is as large as the window's height allows, once the rest has its room. In a short
     window the rest scrolls, but the cloth and the guide still fit on the screen together. */
  --with-the-rest: calc((100dvh - 10.8rem - var(--guide-height)) * 1.6);
  --with-the-guide: calc((100svh - var(--guide-height) - 2 * var(--wood)) * 1.6 + 2 * var(--wood));
  width: min(100%, max(34rem, var(--with-the-rest)), max(20rem, var(--with-the-guide)));
  margin-inline: auto;
  padding: var(--wood);
  border-radius: 5px;
  background: repeating-linear-gradient(97deg, #8a5a32 0 7px, #80522c 7px 11px, #93623a 11px 19px);
  box-shadow: inset 0 0 0 2px #5a3719, inset 0 0 0 4px #b07d4c80, 0 8px 22px #0007;
}

canvas {
  display: block;
  width: 100%;
  height: auto;
}

canvas.placing {
  cursor: crosshair;
}

/* The zoom buttons would cover a corner of the cloth, so they go at the end of the guide's line,
   and stay with it as the page scrolls. */
.frame :global(.zoomable) {
  display: grid;
  grid-template: "cloth" / minmax(0, 1fr);
}

.frame :global(.zoomable > *) {
  grid-area: cloth;
}

.frame :global(.zoomable-buttons) {
  position: sticky;
  inset: calc(var(--guide-height) - 2.75rem) auto auto;
  z-index: 1;
  place-self: start end;
  margin: calc(-2.75rem - var(--wood)) calc(50% - 50cqw) 0 0;
}

@media (width < 40rem) {
  .frame {
    --wood: 6px;
  }
}

/* The frame would clip the canvas's own focus ring. */
.frame:has(canvas:focus-visible) {
  outline: 2px solid var(--on-felt);
  outline-offset: -2px;
}
