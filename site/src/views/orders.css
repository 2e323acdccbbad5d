/* The worksheet is wide and low, except where a wide window has a column for it. */
.orders {
  display: grid;
  grid-template: auto minmax(0, 1fr) / minmax(0, 1fr) auto;
  align-self: stretch;
  gap: 0.5rem;
}

h2 {
  margin: 0;
  font-size: 1.05rem;
  font-weight: 500;
}

p {
  margin: 0;
  color: var(--dim);
  font-size: 0.8rem;
}

ul {
  display: grid;
  grid-column: span 2;
  grid-template-columns: repeat(auto-fill, minmax(9.5rem, 1fr));
  align-content: start;
  gap: 0.25rem;
  margin: 0;
  padding: 0;
  list-style: none;
}

li {
  display: flex;
  margin: 0;
  border-radius: 8px;
  background: var(--raised);
}

li button {
  border-radius: 8px;
  touch-action: manipulation;
}

.order {
  display: grid;
  flex: 1;
  place-content: center start;
  gap: 0;
  min-width: 0;
  min-height: 2.5rem;
  padding: 0 0 0 0.6rem;
  line-height: 1.15;
  text-align: left;
}

.cross {
  flex: none;
  width: 2.25rem;
  height: auto;
  padding: 0;
  color: var(--dim);
}

.crossed {
  background: none;
  box-shadow: inset 0 0 0 1px var(--raised);
  color: var(--dim);
}

s { text-decoration: line-through 1.5px var(--wrong); }

li:has([aria-pressed="true"]) {
  --dim: var(--night);
  --wrong: #c4122f;
  background: var(--lamp);
  color: var(--night);
}

.heights {
  font-size: 1.05rem;
  font-weight: 600;
  white-space: nowrap;
}

small {
  color: var(--dim);
  font-size: 0.75rem;
}

.mark-these {
  grid-area: 1 / 2;
  min-height: 2.4rem;
}

.orders-button {
  flex: none;
  background: var(--raised);
}

.orders-button[aria-expanded="true"] {
  background: var(--paper);
  color: var(--night);
}
