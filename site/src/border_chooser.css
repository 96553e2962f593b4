.designs {
  display: grid;
  grid-template-columns: 1fr 1fr;
  gap: 0.3rem 0.6rem;
}

.designs label {
  display: flex;
  align-items: center;
  gap: 0.4rem;
}

.sample {
  display: flex;
  flex: 0 1 3.25rem;
  min-width: 0;
  height: 0.75rem;
}

.extent {
  display: grid;
  grid-template-columns: 1fr 1fr;
  gap: 0.6rem;
}
