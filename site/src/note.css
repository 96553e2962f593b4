/* It keeps one height, so that the queue below doesn't jump as the pointer moves. */
.note {
  flex: none;
  min-height: 9.4rem;
  font-size: 0.88rem;
  line-height: 1.25;
}

.note > header {
  gap: 0.5rem;
  margin-bottom: 0.15rem;
}

h2 {
  overflow-wrap: anywhere;
  white-space: pre-wrap;
}

#standing {
  flex: none;
}

#standing,
.idle {
  color: var(--soft-ink);
  font-style: italic;
}

.idle {
  margin: 2rem 1.5rem 0;
  text-align: center;
}

@media (width < 62rem), (height < 48rem) {
  .note {
    min-height: 7.4rem;
  }
}

#lock {
  margin-top: 0.3rem;
  color: var(--bad);
  font-size: 0.8rem;
}

ul {
  display: flex;
  flex-wrap: wrap;
  gap: 0.05rem 0.6rem;
  margin: 0.35rem 0 0;
  padding: 0;
  list-style: none;
  font-size: 0.8rem;
}

li {
  display: flex;
  align-items: center;
  gap: 0.2rem;
  margin: 0;
}
