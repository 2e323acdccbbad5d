/* The page's layout, with the board on the left and the panels beside it. */

.page {
  /* The board takes the window's height, less 4.5rem of header, 1rem of padding and 0.5rem spare. */
  --board-width: clamp(28rem, (100dvh - 6rem) * var(--board-shape), 58rem);

  /* The board's column is 1fr and the panels' is 0.64fr, so together they're 1.64 boards wide. */
  --columns-width: calc(var(--board-width) * 1.64);

  /* The rest is 1rem of padding on each side, and the gap of 1.25rem between the columns. */
  max-width: calc(var(--columns-width) + 3.25rem);
  margin: 0 auto;
  padding: 0 1rem 1rem;
}

main {
  display: grid;
  grid-template-columns: minmax(0, 1fr) minmax(20rem, 0.64fr);
  align-items: start;
  gap: 1.25rem;
}

.beside {
  display: grid;
  grid-template: auto auto 1fr / minmax(0, 1fr);
  align-self: stretch;
  gap: 0.6rem;
}

.loading {
  display: grid;
  place-content: center;
  aspect-ratio: var(--board-shape);
  margin: 0;
  border-radius: 18px;
  background: var(--panel);
  color: var(--dim);
}
