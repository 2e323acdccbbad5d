header {
  display: flex;
  align-items: center;
  justify-content: space-between;
  margin-bottom: 0.5rem;
}

h2 {
  margin: 0;
  font-size: 1.35rem;
  font-weight: 500;
}

.picture {
  position: relative;
  user-select: none;
}

canvas {
  display: block;
  width: 100%;
  aspect-ratio: var(--street-shape);
  border-radius: 10px 10px 0 0;
}

ul {
  margin: 0.4rem 0 0;
  padding: 0;
  color: var(--dim);
  font-size: 0.85rem;
  list-style: none;
}

li { margin: 0; }

.trying { box-shadow: inset 0 0 0 2px var(--lamp); }
.trying ul { margin: 0; }

.trial-label {
  position: absolute;
  top: 3%;
  left: 50%;
  padding: 0 0.6rem;
  border-radius: 1rem;
  background: var(--lamp);
  color: var(--night);
  font-weight: 600;
  translate: -50%;
}

p {
  margin: 0.4rem 0 0;
  color: var(--lamp);
  font-size: 0.85rem;
}

/* Its round side is away from its own building. */
.grip {
  position: absolute;
  display: flex;
  flex-direction: column;
  align-items: center;
  padding: 0.1rem 0 0.15rem;
  border-radius: 0.6rem 2px 2px 0.6rem;
  background: var(--raised);
  box-shadow: inset 0 0 0 1px var(--dim);
  font-size: 0.75rem;
  line-height: 1;
  font-weight: 600;
  translate: 0 -50%;
  cursor: ns-resize;
  touch-action: none;
}

.grip :global(svg) {
  width: 0.7rem;
  height: 0.7rem;
}

/* This gives a finger more to aim at. */
.grip::before {
  position: absolute;
  inset: -0.6rem;
  content: "";
}

@media (prefers-reduced-motion: no-preference) {
  .grip { transition: top 0.15s ease-out; }
}

.back { display: none; }
