header {
  display: flex;
  align-items: center;
  justify-content: space-between;
  margin-bottom: 0.5rem;
}

h2 {
  margin: 0;
  font-size: 1.35rem;
  font-weight: 500;
}

.picture {
  position: relative;
  user-select: none;
}

/* This is the shape of `frame` in drawing/street_layout.stet. */
canvas {
  display: block;
  width: 100%;
  aspect-ratio: 520 / 300;
  border-radius: 10px 10px 0 0;
}

ul {
  margin: 0.4rem 0 0;
  padding: 0;
  color: var(--dim);
  font-size: 0.85rem;
  list-style: none;
}

li { margin: 0; }
