.queue {
  flex: 1 1 0;
  min-height: 7rem;
  overflow-y: auto;
  outline: none;
}

.idle {
  color: var(--soft-ink);
  font-size: 0.9rem;
}

ol {
  display: grid;
  gap: 0.35rem;
  margin: 0;
  padding: 0;
  list-style: none;
}

li {
  display: grid;
  grid-template: "picture title title move unpick" auto "picture bar count move unpick" auto / 2.3rem 1fr 3.2rem auto auto;
  gap: 0 0.5rem;
  align-items: center;
  margin: 0;
  font-size: 0.88rem;
  line-height: 1.2;
}

.picture {
  grid-area: picture;
  height: 2.3rem;
  padding: 0.2rem;
  border-radius: 4px;
  background: var(--linen);
}

.title {
  grid-area: title;
  display: flex;
  flex-wrap: wrap;
  justify-content: space-between;
  gap: 0 0.4rem;
  white-space: nowrap;
}

/* A line of lettering may be long, and all of it has to show. */
.title b {
  overflow-wrap: anywhere;
  white-space: pre-wrap;
}

.state {
  color: var(--soft-ink);
  font-style: italic;
}

.state.out {
  color: var(--bad);
}

progress {
  grid-area: bar;
  width: 100%;
  height: 0.35rem;
}

.count {
  grid-area: count;
  font-size: 0.78rem;
  font-variant-numeric: lining-nums tabular-nums;
  text-align: right;
}

.move {
  grid-area: move;
}

.unpick {
  grid-area: unpick;
}
