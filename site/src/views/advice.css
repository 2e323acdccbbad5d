.advice {
  display: flex;
  flex-direction: column;
  justify-content: space-between;
  gap: 0.6rem;
}

.won { background: linear-gradient(#303a7c, #8a5568); }

h2 {
  margin: 0 0 0.25rem;
  font-size: 1.7rem;
  font-weight: 500;
}

p {
  margin: 0 0 0.25rem;
  color: var(--dim);
}

.remaining,
.hint,
.won p { color: var(--paper); }

.remaining { font-weight: 600; }

ul {
  display: flex;
  flex-wrap: wrap;
  gap: 0.25rem 0.5rem;
  margin: 0.35rem 0 0;
  padding: 0;
  list-style: none;
}

li {
  margin: 0;
  padding: 0 0.45rem;
  border-radius: 6px;
  background: var(--raised);
  color: var(--lamp);
  font-weight: 600;
}

button { min-height: 2.4rem; }

.won button {
  background: var(--lamp);
  color: var(--night);
}
