/* Its height is fixed, so that the cloth doesn't move under the pointer. The padding is where the
   frame's zoom buttons go. */
.guide {
  display: flex;
  align-items: center;
  gap: 0.8rem;
  height: 2.7rem;
  padding-right: 7.6rem;
  color: var(--on-felt);
}

p {
  flex: 1;
  font-size: 1.02rem;
  line-height: 1.25;
}

.bad {
  color: #ffb4a6;
}

.good {
  color: #b9ec9f;
}

.choices {
  display: flex;
  gap: 0.3rem;
}
