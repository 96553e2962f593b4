/* It stays at the top of the window until the cloth has gone behind it. It has room for a long
   line, so that the cloth doesn't move under the pointer, and grows only if that isn't enough.
   Its measures are in stand.css. */
.guide {
  position: sticky;
  top: 0;
  z-index: 1;
  display: flex;
  align-items: center;
  gap: 0.8rem;
  min-height: var(--guide-height);
  padding-right: var(--zoom-buttons-room);
  background: var(--lit-felt);
  color: var(--on-felt);
}

.guide.pinned {
  position: fixed;
  inset: 0 0 auto;
  z-index: 2;
  padding-inline: 0.5rem;
  transform-origin: 0 0;
}

p {
  flex: 1;
  font-size: 1rem;
  line-height: 1.15;
}

.bad {
  color: #ffb4a6;
}

.good {
  color: #b9ec9f;
}

.choices {
  display: flex;
  gap: 0.3rem;
}

/* The buttons go below the words, and stand.css makes the guide taller at this same width. */
@media (width < 75rem) {
  .guide {
    flex-direction: column;
    align-items: start;
    gap: 0;
    padding: var(--guide-headroom) 0 0.5rem;
  }

  .choices {
    align-items: center;
    min-height: 2.25rem;
  }

  p {
    font-size: 0.95rem;
  }
}

@media (width < 40rem) {
  button {
    padding-inline: 0.5rem;
  }

  .choices :global(svg) {
    display: none;
  }
}

@media (width < 22rem) {
  button {
    padding-inline: 0.3rem;
    font-size: 0.85rem;
  }
}
