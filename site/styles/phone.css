/* All that's different on a phone, which shows the header, the whole board, one panel and the
   switcher that chooses it. Only this line says what counts as one, and wide.css has its opposite. */
@media (width <= 760px), (height <= 500px) {
  /* ---- The layout ---- */

  .page {
    --height: max(100dvh, 32rem);

    /* The board gets the height that the rest leave. On a touch screen, the header takes 6.05rem, the
       switcher 2.75rem, and two gaps and the padding 0.75rem. That keeps 12.05rem for the panel. */
    --around-board: 21.6rem;

    display: grid;
    grid-template: auto minmax(0, 1fr) / minmax(0, 1fr);
    height: var(--height);
    padding: 0 0.5rem 0.25rem;
  }

  main {
    --board-fit: calc((var(--height) - var(--around-board)) * var(--board-shape));
    grid-template: auto minmax(0, 1fr) auto / minmax(0, 1fr);
    align-items: stretch;
    gap: 0.25rem;
  }

  .board,
  .loading {
    justify-self: center;
    width: min(100%, var(--board-fit));
  }

  .beside { display: contents; }
  .panel { padding: 0.4rem 0.6rem; }
  .segmented button { flex: 1 1 auto; padding-inline: 0.2rem; font-size: 0.8rem; }

  /* ---- The header and the picker ---- */

  /* The header's height doesn't depend on its words. The title gets the width that's left. */
  .page > header {
    display: grid;
    grid-template-columns: minmax(0, 1fr) auto auto;
    gap: 0.15rem 0;
    padding: 0.15rem 0 0.25rem;
  }

  .page > header > button { padding-inline: 0.55rem; }

  /* If the notice of a sign needs two lines, it pushes the title out. */
  .page hgroup {
    display: flex;
    flex-flow: column nowrap;
    justify-content: flex-end;
    gap: 0;
    height: 2rem;
    margin: 0;
    overflow: hidden;
  }

  .page h1 { margin-block: auto; font-size: min(1.4rem, 5.4vw); white-space: nowrap; }
  hgroup:has(p:not(:empty)) h1 { padding-bottom: 0.15rem; font-size: 1.05rem; line-height: 0.85rem; }
  hgroup .sign-notice { font-size: 0.75rem; line-height: 1rem; }

  /* The picker's levels have a row of their own. */
  .page > header .segmented { grid-area: 2 / 1 / auto / span 3; width: 100%; }
  .stepper { font-size: 0.9rem; }
  .stepper button { min-width: 0; max-width: 9vw; }

  /* ---- The switcher and the panels ---- */

  main:not(.front-keypad) .panel.keypad,
  main:not(.front-street) .panel.street,
  main:not(.front-orders) .panel.orders { display: none; }

  /* The advice is only clipped, so that a screen reader still announces a hint or a win. */
  main:not(.front-advice) .panel.advice { position: fixed; clip-path: inset(50%); }
  main:not(.front-advice) .advice button { display: none; }

  main .switcher { display: flex; width: 100%; }
  .switcher button { flex-basis: 0; height: 2.15rem; font-size: 0.9rem; }

  /* The keypad leaves "Orders" to the switcher. */
  .keypad .orders-button { display: none; }
  .keypad .sign-button { margin-left: 0.4rem; }

  /* The street's picture takes the height that the words leave, and gives its top to the header. */
  .street { container-type: size; overflow-y: auto; --words: 4rem; --crop: 0.16; }
  .street header { position: relative; z-index: 1; height: 1.8rem; margin: 0; }
  .street h2 { font-size: 1.05rem; }
  .street :is(ul, p) { font-size: min(0.8rem, 4.3cqw); line-height: 1.25; text-align: center; }
  .street:not(.trying) ul, .street p { margin-top: 0.1rem; }

  .street .picture {
    --width: min(100cqw, (100cqh - var(--words)) / (1 - var(--crop)) * var(--street-shape));
    width: var(--width);
    margin: calc(-1 * var(--crop) * var(--width) / (var(--street-shape))) auto 0;
  }

  .street canvas { clip-path: inset(calc(100% * var(--crop)) 0 0 round 10px 10px 0 0); }

  /* A trial hides the list of orders, so it has a button that leads back. */
  .street.trying { --words: 5rem; }
  .trying h2 { font-size: 0.95rem; }
  .trying .trial-label { top: auto; bottom: 87%; font-size: 0.8rem; }
  .trying .turn { display: none; }
  .trying .back { display: inline-flex; }

  /* The worksheet's list scrolls inside its panel. */
  .panel.orders { gap: 0.3rem; }
  .orders header { line-height: 1.2; }

  .orders ul {
    grid-template-columns: repeat(auto-fill, minmax(6.5rem, 1fr));
    gap: 0.2rem;
    overflow: auto;
  }

  .orders li button { outline-offset: -2px; }
  .orders .order { min-height: 2.35rem; padding-left: 0.35rem; }
  .orders .heights { font-size: 0.9rem; }

  /* A long list of depths runs on under the cross. */
  .orders small { font-size: 0.7rem; white-space: nowrap; }
  .orders .cross { position: relative; width: 2rem; padding-bottom: 0.75rem; }

  /* The advice's words scroll too. */
  .panel.advice { gap: 0.3rem; line-height: 1.35; }
  .advice [role="status"] { overflow-y: auto; }

  /* A sign's button may have brought the win into sight, so this keeps clear of its place. */
  .advice.won button { margin-right: calc(var(--sign-width) + 0.4rem); }

  /* ---- Held sideways ---- */

  /* A phone is sideways if it's wider than it's high, and too low for a large board above a panel.
     It then has the header in one row, and the panel beside the board. */
  @media (orientation: landscape) and (height < 36rem) {
    .page {
      --height: max(100dvh, 18rem);

      /* The header's buttons take 2.25rem, its padding 0.4rem, and the page's padding 0.25rem. */
      --around-board: 2.9rem;

      max-width: 60rem;
    }

    main { grid-template: minmax(0, 1fr) auto / min(54%, var(--board-fit)) minmax(0, 1fr); }

    .board,
    .loading { grid-row: span 2; align-self: start; width: 100%; }

    .page > header { grid-template-columns: minmax(0, 1fr) auto auto auto; min-height: 0; }
    .page > header .segmented { grid-area: auto; margin-right: 0.25rem; padding: 0; }
    .page > header button { height: 2.25rem; min-height: 0; }
    .page > header .wide-only { display: none; }
    header .segmented button { flex-direction: column; gap: 0; padding: 0 0.5rem; line-height: 1.1; }
    .stepper button { max-width: 2.25rem; }
    .page h1 { font-size: min(1.4rem, 3.2vw); }

    /* Beside the board there's height for the street's whole picture, but its words wrap more. */
    .street { --words: 5rem; --crop: 0; }
    .street.trying { --words: 6rem; }
    .street header button { height: 1.8rem; min-height: 0; padding-inline: 0.25rem; }
    .street h2 { font-size: min(1.05rem, 5.6cqw); }
    .trying .trial-label { top: 3%; bottom: auto; }
  }

  /* The tools' names have to fit beside a sign's button on the smallest phone, held sideways. This is
     for fewer windows than the sideways layout is. One that's over 500px high is a desktop's window
     that's been made narrow, and keeps the names at their full size. */
  @media (orientation: landscape) and (height <= 500px) {
    .keypad .tools button { font-size: min(0.8rem, 1.9vw); }
  }
}
