.chooser {
  width: min(94vw, 34rem);
  max-width: none;
  background: var(--paper);
}

/* It keeps one height, so that the fields below don't jump at each key. */
.outcome {
  display: grid;
  align-content: center;
  gap: 0.2rem;
  height: 10rem;
  margin-block: 0.5rem;
  text-align: center;
}

#preview {
  height: 6.6rem;
  padding: 0.4rem;
  border-radius: var(--radius);
  background: var(--linen);
}

#refused {
  display: grid;
  place-content: center;
  height: 10rem;
  padding: 1rem;
  border: 2px dashed var(--rule);
  border-radius: var(--radius);
  overflow: hidden;
}

.facts {
  display: flex;
  justify-content: center;
  gap: 1rem;
  margin: 0;
  padding: 0;
  list-style: none;
  font-weight: 700;
  white-space: nowrap;
}

.facts li {
  margin: 0;
}

#room,
#supply {
  font-size: 0.9rem;
  line-height: 1.2;
}

#supply {
  min-height: 2.4em;
}

.bad {
  color: var(--bad);
}

form {
  gap: 0.6rem;
}

form :global(.options) {
  display: flex;
  flex-flow: row wrap;
  gap: 0.3rem 1.2rem;
}

.colors {
  display: grid;
  grid-template-columns: repeat(6, 1fr);
  gap: 0.4rem 0;
}

.colors label {
  position: relative;
  display: grid;
  grid-template-columns: auto;
  justify-items: center;
  gap: 0.15rem;
  font-size: 0.78rem;
  white-space: nowrap;
  cursor: pointer;
}

.colors input {
  width: 1.7rem;
  height: 1.7rem;
  margin: 0;
  border: 1px solid #0005;
  border-radius: 50%;
  appearance: none;
}

.colors input:checked {
  box-shadow: 0 0 0 2px var(--paper), 0 0 0 4px var(--ink);
}

.colors input:focus-visible {
  outline-offset: 5px;
}

.locked {
  color: var(--soft-ink);
}

.locked :global(svg) {
  position: absolute;
  top: 0.75rem;
  left: calc(50% + 0.2rem);
  width: 1.05rem;
  height: 1.05rem;
  padding: 0.15rem;
  border-radius: 50%;
  background: var(--paper);
  color: var(--ink);
}

@media (width < 26rem) {
  .chooser {
    padding: 0.9rem;
    font-size: 0.88rem;
  }

  .facts {
    gap: 0.7rem;
  }
}
