.help {
  width: 56rem;
  max-width: calc(100vw - 1rem);
  background: var(--panel);
}

h2 {
  outline: none;
  font-size: 1.7rem;
  font-weight: 500;
}

.halves {
  display: grid;
  grid-template-columns: repeat(auto-fit, minmax(min(19rem, 100%), 1fr));
  gap: 1rem 2rem;
}

ol {
  display: grid;
  align-content: start;
  gap: 0.6rem;
  margin: 0;
  padding-left: 1.2rem;
  color: var(--dim);
}

h3 {
  margin: 1rem 0 0.5rem;
  font-size: 1.2rem;
  font-weight: 500;
}

ul {
  margin: 0;
  padding: 0;
  color: var(--dim);
  list-style: none;
}

ul li { margin: 0; }

li strong { color: var(--paper); }

.practice {
  display: grid;
  gap: 0.6rem;
}

.practice strong { color: var(--right); }

canvas {
  width: 100%;
  aspect-ratio: var(--street-shape);
  border-radius: 10px 10px 0 0;
}
