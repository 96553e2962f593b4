#purse {
  display: flex;
  align-items: center;
  gap: 0.35em;
  font-size: 1.1rem;
  font-weight: 700;
}

.cards {
  display: grid;
  grid-template-columns: repeat(auto-fill, minmax(4.5rem, 1fr));
  gap: 0.3rem;
}

.pattern {
  position: relative;
  display: grid;
  grid-template: 3.2rem auto / minmax(0, 1fr);
  gap: 0.1rem;
  padding: 0.45rem 0.1rem 0.15rem;
  border-radius: 5px;
  background: var(--linen);
  text-align: center;
  cursor: pointer;
  transition: translate 0.12s, box-shadow 0.12s;
}

.pattern:hover {
  translate: 0 -2px;
  box-shadow: 0 3px 6px #0004;
}

.pattern[aria-pressed="true"] {
  box-shadow: 0 0 0 3px var(--bad);
}

.name {
  font-size: 0.74rem;
  letter-spacing: -0.01em;
  white-space: nowrap;
}

.price {
  position: absolute;
  top: -0.15rem;
  right: -0.15rem;
  display: flex;
  align-items: center;
  gap: 0.2em;
  min-height: 1.05rem;
  padding: 0 0.3em;
  border-radius: 0.6rem;
  background: var(--paper);
  font-size: 0.76rem;
  font-weight: 700;
  line-height: 1;
}

.dear .price {
  color: var(--bad);
}

.locked {
  background: #efe6d1;
  color: var(--soft-ink);
}

.locked .price {
  color: var(--soft-ink);
}

.locked :global(.thumbnail) {
  filter: saturate(0.35) brightness(0.85);
  opacity: 0.45;
}
