.help {
  width: min(94vw, 40rem);
  max-width: none;
  background: var(--paper);
  line-height: 1.35;
}

li + li {
  margin-top: 0.35rem;
}

.recipes li {
  margin: 0;
}

h3 {
  margin-top: 1rem;
}

h2 {
  outline: none;
}

p,
ul {
  margin-block: 0.6rem;
}
