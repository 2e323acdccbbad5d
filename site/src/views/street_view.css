header {
  display: flex;
  align-items: center;
  justify-content: space-between;
  margin-bottom: 0.5rem;
}

h2 {
  margin: 0;
  font-size: 1.35rem;
  font-weight: 500;
}

.picture {
  position: relative;
  user-select: none;
}

canvas {
  display: block;
  width: 100%;
  aspect-ratio: var(--street-shape);
  border-radius: 10px 10px 0 0;
}

ul {
  margin: 0.4rem 0 0;
  padding: 0;
  color: var(--dim);
  font-size: 0.85rem;
  list-style: none;
}

li { margin: 0; }

.trying { box-shadow: inset 0 0 0 2px var(--lamp); }
.trying ul { margin: 0; }

.trial-label {
  position: absolute;
  top: 3%;
  left: 50%;
  padding: 0 0.6rem;
  border-radius: 1rem;
  background: var(--lamp);
  color: var(--night);
  font-weight: 600;
  translate: -50%;
}

p {
  margin: 0.4rem 0 0;
  color: var(--lamp);
  font-size: 0.85rem;
}

.grip {
  position: absolute;
  display: flex;
  align-items: center;
  padding: 0.05rem 0.15rem 0.05rem 0.4rem;
  border-radius: 1rem;
  background: var(--raised);
  box-shadow: 0 0 0 1px var(--dim);
  font-size: 0.75rem;
  line-height: 1.25;
  font-weight: 600;
  translate: -50% -50%;
  cursor: ns-resize;
  touch-action: none;
}

/* This gives a finger more to aim at. */
.grip::before {
  position: absolute;
  inset: -0.6rem -0.25rem;
  content: "";
}

@media (prefers-reduced-motion: no-preference) {
  .grip { transition: top 0.15s ease-out; }
}
