/* Every measure that guide.css and frame.css have to agree on is here. */
.stand {
  /* The guide is this high whatever it says, unless that's too long to fit. */
  --guide-height: 3.5rem;

  /* That includes this space above its words, for when it's at the top of the screen. */
  --guide-headroom: 0.4rem;

  /* extra/zoomable draws three square buttons in a row. These only copy its sizes. */
  --zoom-button: 2rem;
  --zoom-button-gap: 0.25rem;

  /* The buttons lie over the guide. They start this far above its lower edge, and it keeps this
     much of its right end clear for them. Each sum ends with a gap that was chosen by eye. */
  --zoom-buttons-rise: calc(var(--zoom-button) + 0.75rem);
  --zoom-buttons-room: calc(3 * var(--zoom-button) + 2 * var(--zoom-button-gap) + 0.9rem);

  /* The height that's left for the rest. In order, that's the masthead, the basket, the padding and
     gaps in style.css, and a little to spare. It has to grow if any of them does. */
  --rest-of-page: calc(2rem + 5.2rem + 2.8rem + 0.8rem);

  /* The headroom overlaps the gap under the masthead. The last hundredth undoes a rounding of the
     guide's height, which would move the cloth by a sliver of a pixel. cloth.tests would notice. */
  margin-top: calc(-1 * var(--guide-headroom) - 0.01rem);

  /* The zoom buttons find the stand's edge by this. */
  container-type: inline-size;
}

/* This keeps the guide's place while it's pinned to a magnified screen. */
.stand:has(> :global(.pinned)) {
  padding-top: var(--guide-height);
}

/* From this width down, guide.css puts the guide's buttons below two lines of words. */
@media (width < 75rem) {
  .stand {
    --guide-height: 5.4rem;
  }
}

/* On a phone, the words may take three. */
@media (width < 40rem) {
  .stand {
    --guide-height: 6.5rem;
  }
}
