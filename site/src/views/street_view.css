header {
  display: flex;
  align-items: center;
  justify-content: space-between;
  margin-bottom: 0.5rem;
}

h2 {
  margin: 0;
  font-size: 1.35rem;
  font-weight: 500;
}

.picture {
  position: relative;
  user-select: none;
}

canvas {
  display: block;
  width: 100%;
  aspect-ratio: var(--street-shape);
  border-radius: 10px 10px 0 0;
}

ul {
  margin: 0.4rem 0 0;
  padding: 0;
  color: var(--dim);
  font-size: 0.85rem;
  list-style: none;
}

li { margin: 0; }

.trying { box-shadow: inset 0 0 0 2px var(--lamp); }
.trying ul { margin: 0; }

.trial-label {
  position: absolute;
  top: 3%;
  left: 50%;
  padding: 0 0.6rem;
  border-radius: 1rem;
  background: var(--lamp);
  color: var(--night);
  font-weight: 600;
  translate: -50%;
}

p {
  margin: 0.4rem 0 0;
  color: var(--lamp);
  font-size: 0.85rem;
}

/* Its round side is away from its own building. */
.grip {
  position: absolute;
  display: flex;
  flex-direction: column;
  align-items: center;
  padding: 0.1rem 0 0.15rem;
  border-radius: 0.6rem 2px 2px 0.6rem;
  background: var(--raised);
  box-shadow: inset 0 0 0 1px var(--dim);
  font-size: 0.75rem;
  line-height: 1;
  font-weight: 600;
  translate: 0 -50%;
  cursor: ns-resize;
  touch-action: none;
}

.grip :global(svg) {
  width: 0.7rem;
  height: 0.7rem;
}

/* This gives a finger more to aim at. */
.grip::before {
  position: absolute;
  inset: -0.6rem;
  content: "";
}

@media (prefers-reduced-motion: no-preference) {
  .grip { transition: top 0.15s ease-out; }
}

.back { display: none; }

/* On a phone, the picture takes the height that the words leave, and gives its top to the header. */
@media (max-width: 760px), (max-height: 500px) {
  .street { container-type: size; overflow-y: auto; --words: 4rem; --crop: 0.16; }
  .street.trying { --words: 5rem; }
  header { position: relative; z-index: 1; height: 1.8rem; margin: 0; }
  h2 { font-size: 1.05rem; }
  ul, p { margin-top: 0.1rem; font-size: min(0.8rem, 4.3cqw); line-height: 1.25; text-align: center; }

  .picture {
    --width: min(100cqw, (100cqh - var(--words)) / (1 - var(--crop)) * var(--street-shape));
    width: var(--width);
    margin: calc(-1 * var(--crop) * var(--width) / (var(--street-shape))) auto 0;
  }

  canvas { clip-path: inset(calc(100% * var(--crop)) 0 0 round 10px 10px 0 0); }
  .trial-label { top: auto; bottom: 87%; font-size: 0.8rem; }
  .trying h2 { font-size: 0.95rem; }
  .trying .turn { display: none; }
  .back { display: inline-flex; }

  /* Beside the board there's height for the whole picture, but the words may need more lines. */
  @media (orientation: landscape) and (height < 36rem) {
    .street { --words: 5rem; --crop: 0; }
    .street.trying { --words: 6rem; }
    header button { height: 1.8rem; min-height: 0; padding-inline: 0.25rem; }
    h2, .trying h2 { font-size: min(1.05rem, 5.6cqw); }
    .trial-label { top: 3%; bottom: auto; }
  }
}
