/* The guide's height and the room for the zoom buttons come from stand.css. */
.frame {
  --wood: 12px;

  /* The cloth is 96 squares by 60. */
  --aspect: 1.6;

  /* The frame is as wide as the window's height allows, once the rest of the page has its room. */
  --with-the-rest: calc((100dvh - var(--rest-of-page) - var(--guide-height)) * var(--aspect));

  /* That isn't worth a cloth any smaller than this, so in a short window the page scrolls. */
  --comfortable: 34rem;

  /* Even so, the cloth and the guide have to fit on the screen together, down to this width. */
  --with-the-guide: calc(
    (100svh - var(--guide-height) - 2 * var(--wood)) * var(--aspect) + 2 * var(--wood)
  );
  --narrowest: 20rem;

  width: min(
    100%,
    max(var(--comfortable), var(--with-the-rest)),
    max(var(--narrowest), var(--with-the-guide))
  );
  margin-inline: auto;
  padding: var(--wood);
  border-radius: 5px;
  background: repeating-linear-gradient(97deg, #8a5a32 0 7px, #80522c 7px 11px, #93623a 11px 19px);
  box-shadow: inset 0 0 0 2px #5a3719, inset 0 0 0 4px #b07d4c80, 0 8px 22px #0007;
}

@media (width < 40rem) {
  .frame {
    --wood: 6px;
  }
}

/* The frame would clip the canvas's own focus ring. */
.frame:has(:global(canvas:focus-visible)) {
  outline: 2px solid var(--on-felt);
  outline-offset: -2px;
}

.inside {
  position: relative;
}

/* The mark is scrolled clear of the pinned guide, with some cloth round it. A pinch magnifies a
   scroll margin along with the page, so these are shrunk to match. */
#held {
  --clearance: calc(4rem / var(--magnification));

  position: absolute;
  scroll-margin: var(--clearance);
  scroll-margin-top: calc(var(--guide-height) / var(--magnification) + var(--clearance));
}

/* The zoom buttons would cover a corner of the cloth, so they go at the end of the guide's line,
   and stay with it as the page scrolls. */
.frame :global(.zoomable) {
  display: grid;
  grid-template: "cloth" / minmax(0, 1fr);
}

.frame :global(.zoomable > *) {
  grid-area: cloth;
}

.frame :global(.zoomable-buttons) {
  /* The frame is centered in the stand, and this is minus the space on one side. */
  --to-stand-edge: calc(50% - 50cqw);

  position: sticky;
  inset: calc(var(--guide-height) - var(--zoom-buttons-rise)) auto auto;
  z-index: 1;
  place-self: start end;
  margin: calc(-1 * var(--zoom-buttons-rise) - var(--wood)) var(--to-stand-edge) 0 0;
}
