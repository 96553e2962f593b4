header {
  grid-area: masthead;
  display: flex;
  align-items: center;
  gap: 0.25rem;
  color: var(--on-felt);
}

h1 {
  margin: 0 auto 0 0;
  font-size: clamp(1.2rem, 5vw, 1.7rem);
  font-style: italic;
  font-weight: 500;
  white-space: nowrap;
}

button {
  border-color: transparent;
  background: none;
  box-shadow: none;
  color: inherit;
}

button:hover {
  background: #fff2;
}

button[aria-pressed="true"] {
  background: var(--on-felt);
  color: var(--ink);
}

button:focus-visible {
  outline-color: var(--on-felt);
}

/* A narrow screen has room only for the icons, and the words stay for screen readers. */
@media (width < 62rem) {
  header {
    gap: 0;
  }

  button {
    padding-inline: 0.55rem;
  }

  span {
    position: absolute;
    width: 1px;
    overflow: hidden;
    clip-path: inset(50%);
    white-space: nowrap;
  }
}

/* With a scroll bar beside them, the buttons would let the page slide the guide off to the left. */
@media (width < 22rem) {
  button {
    padding-inline: 0.35rem;
  }
}
