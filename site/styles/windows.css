/* The worksheet goes between the board and the rest, or under the board if that would crowd them. */
@media (min-width: 960px) and (height > 500px) {
  .page.with-orders { max-width: calc(var(--columns-width) + 12rem); }

  .with-orders main {
    grid-template-columns: minmax(0, 1fr) 12rem minmax(20rem, 0.64fr);
    gap: 0.6rem;
  }
}

@media (760px < width < 960px) and (height > 500px) {
  .with-orders main { grid-template-rows: auto 1fr; row-gap: 0.6rem; }
  .with-orders .beside { grid-area: 1 / 2 / span 2; align-self: start; }
}

/* On a small laptop, everything shrinks a little so that the hints stay in the window. */
@media (min-width: 761px) and (500px < height <= 760px) {
  :root { font-size: 81.25%; --font-size: 1rem; }
}

@media (min-width: 1500px) and (min-height: 920px) {
  :root { font-size: 118.75%; }
}

/* A phone's window has the whole board, one panel, and the buttons that choose the panel. */
@media (max-width: 760px), (max-height: 500px) {
  .page {
    display: grid;
    grid-template: auto minmax(0, 1fr) / minmax(0, 1fr);
    height: var(--height);
    padding: 0 0.5rem 0.25rem;
    --height: max(100dvh, 32rem);
  }

  main { grid-template: auto minmax(0, 1fr) auto / minmax(0, 1fr); align-items: stretch; gap: 0.25rem; }

  /* The header's height doesn't depend on its words. The title gets the width that's left. */
  .page > header {
    display: grid;
    grid-template-columns: minmax(0, 1fr) auto auto;
    gap: 0.15rem 0;
    padding: 0.15rem 0 0.25rem;
  }

  .page > header .segmented { grid-area: 2 / 1 / auto / span 3; width: 100%; }
  .page > header > button { padding-inline: 0.55rem; }
  .page .stepper { font-size: 0.9rem; }
  .stepper button { min-width: 0; max-width: 9vw; }

  /* If the notice of a sign needs two lines, it pushes the title out. */
  .page hgroup {
    display: flex;
    flex-flow: column nowrap;
    justify-content: flex-end;
    gap: 0;
    height: 2rem;
    margin: 0;
    overflow: hidden;
  }

  .page h1 { margin-block: auto; font-size: min(1.4rem, 5.4vw); white-space: nowrap; }
  hgroup:has(p:not(:empty)) h1 { padding-bottom: 0.15rem; font-size: 1.05rem; line-height: 0.85rem; }
  .segmented button { flex: 1 1 auto; padding-inline: 0.2rem; font-size: 0.8rem; }

  .board,
  .loading {
    justify-self: center;
    width: min(100%, (var(--height) - 21.6rem) * var(--board-shape));
  }

  .beside { display: contents; }
  .panel { padding: 0.4rem 0.6rem; }

  main:not(.front-keypad) .panel.keypad,
  main:not(.front-street) .panel.street,
  main:not(.front-orders) .panel.orders { display: none; }

  /* The advice is only clipped, so that a screen reader still announces a hint or a win. */
  main:not(.front-advice) .panel.advice { position: fixed; clip-path: inset(50%); }
  main:not(.front-advice) .advice button { display: none; }

  .page .switcher { display: flex; width: 100%; }
  .switcher button { flex-basis: 0; height: 2.15rem; font-size: 0.9rem; }

  /* Held sideways, it has the header in one row, and the panel beside the board. */
  @media (orientation: landscape) and (height < 36rem) {
    .page { max-width: 60rem; --height: max(100dvh, 18rem); }
    .page > header { grid-template-columns: minmax(0, 1fr) auto auto auto; min-height: 0; }
    .page > header .segmented { grid-area: auto; margin-right: 0.25rem; padding: 0; }
    .page > header button { height: 2.25rem; min-height: 0; }
    .page > header .wide-only { display: none; }
    header .segmented button { flex-direction: column; gap: 0; padding: 0 0.5rem; line-height: 1.1; }
    .stepper button { max-width: 2.25rem; }
    .page h1 { font-size: min(1.4rem, 3.2vw); }

    main {
      --board-width: min(54%, (var(--height) - 2.9rem) * var(--board-shape));
      grid-template: minmax(0, 1fr) auto / var(--board-width) minmax(0, 1fr);
    }

    .board,
    .loading { grid-row: span 2; align-self: start; width: 100%; }
  }
}
