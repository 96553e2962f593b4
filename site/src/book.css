#purse {
  display: flex;
  align-items: center;
  gap: 0.35em;
  font-size: 1.1rem;
  font-weight: 700;
}

.cards {
  display: grid;
  grid-template-columns: repeat(auto-fill, minmax(4.5rem, 1fr));
  gap: 0.3rem;
}

.pattern {
  display: grid;
  grid-template: 2.7rem auto auto / minmax(0, 1fr);
  gap: 0.05rem;
  padding: 0.3rem 0.1rem 0.2rem;
  line-height: 1.15;
  border-radius: 5px;
  background: var(--linen);
  text-align: center;
  cursor: pointer;
  transition: translate 0.12s, box-shadow 0.12s;
}

.ornaments {
  display: grid;
  grid-template-columns: 1fr 1fr;
  gap: 0.3rem;
  margin-top: 0.3rem;
}

.ornament {
  display: flex;
  align-items: center;
  justify-content: center;
  gap: 0.5rem;
  height: 1.8rem;
  border-radius: 5px;
  background: var(--linen);
  font-size: 0.85rem;
  cursor: pointer;
  transition: translate 0.12s, box-shadow 0.12s;
}

.sample {
  display: flex;
  width: 2.75rem;
  height: 1rem;
}

.pattern:hover,
.ornament:hover {
  translate: 0 -2px;
  box-shadow: 0 3px 6px #0004;
}

.pattern[aria-pressed="true"] {
  box-shadow: 0 0 0 3px var(--bad);
}

.name {
  font-size: 0.74rem;
  letter-spacing: -0.01em;
  white-space: nowrap;
}

.price {
  display: flex;
  align-items: center;
  justify-content: center;
  gap: 0.2em;
  height: 0.95rem;
  font-size: 0.8rem;
  font-weight: 700;
}

.dear .price {
  color: #8f1d22;
}

.locked {
  background: #efe6d1;
  color: var(--soft-ink);
}

.locked .price {
  color: var(--soft-ink);
  font-weight: 400;
}

.locked :global(.thumbnail) {
  filter: saturate(0.35) brightness(0.85);
  opacity: 0.45;
}

.advised {
  outline: 2px dashed var(--bad);
  outline-offset: 1px;
}

@media (width < 62rem) {
  .cards {
    grid-template-columns: repeat(16, 5rem);
    margin: -0.25rem;
    padding: 0.25rem;
    overflow-x: auto;
  }

  .ornament {
    height: 2.75rem;
  }

  /* This keeps the hidden word "Locked" inside the row that scrolls. */
  .pattern {
    position: relative;
  }
}
