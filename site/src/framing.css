.framing {
  width: min(94vw, (100dvh - 14rem) * 1.39 + 3rem);
  max-width: 60rem;
  background: var(--paper);
}

canvas {
  display: block;
  width: 100%;
  height: auto;
  margin-block: 0.6rem;
  box-shadow: 0 4px 14px #0005;
}

form {
  display: flex;
  flex-flow: row wrap;
  gap: 0.5rem;
}

label {
  flex: 1 1 14rem;
}

button {
  align-self: end;
}
