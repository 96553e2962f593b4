.basket {
  display: flex;
  flex-wrap: wrap;
  align-items: center;
  gap: 0.5rem 1rem;
  padding-block: 0.5rem 0.4rem;
}

ul {
  display: grid;
  margin: 0;
  padding: 0;
  list-style: none;
  font-variant-numeric: lining-nums tabular-nums;
}

li {
  margin: 0;
  line-height: 1.15;
}

.label {
  font-size: 0.78rem;
  white-space: nowrap;
}

.faint {
  color: var(--soft-ink);
}

.faint b {
  font-weight: 400;
}

.faint svg {
  opacity: 0.5;
}

.spools {
  flex: 3 1 28rem;
  grid-template-columns: repeat(12, 1fr);
}

.spools li {
  position: relative;
  display: grid;
  justify-items: center;
}

.spools svg {
  width: 2.1rem;
  margin-bottom: 0.15rem;
}

.wound {
  stroke: #0004;
  stroke-width: 0.6;
}

.turns {
  stroke: #0002;
}

.ends {
  stroke: #9c6f3f;
  stroke-linecap: round;
  stroke-width: 3.5;
}

.short {
  position: absolute;
  top: -0.85rem;
  padding: 0.08rem 0.25rem;
  border-radius: 0.5rem;
  background: var(--bad);
  color: white;
  font-size: 0.68rem;
  white-space: nowrap;
}

.goods {
  flex: 1 1 13rem;
  grid-template-columns: repeat(auto-fill, minmax(6rem, 1fr));
  gap: 0.1rem 0.9rem;
  font-size: 0.85rem;
}

.goods li {
  display: flex;
  align-items: center;
  gap: 0.3rem;
}

.goods b {
  margin-left: auto;
}

@media (width < 62rem) {
  .basket {
    order: 1;
  }
}

@media (width < 40rem) {
  .spools {
    grid-template-columns: repeat(6, 1fr);
    row-gap: 0.9rem;
    margin-top: 0.5rem;
  }
}
