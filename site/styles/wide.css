/* A window that isn't a phone's shows all the panels at once. This is the opposite of phone.css. */
@media (width > 760px) and (height > 500px) {
  /* The worksheet is a column between the board and the rest, if there's room. */
  @media (width >= 960px) {
    .page.with-orders { max-width: calc(var(--columns-width) + 12rem); }

    .with-orders main {
      grid-template-columns: minmax(0, 1fr) 12rem minmax(20rem, 0.64fr);
      gap: 0.6rem;
    }

    .panel.orders { grid-template: auto minmax(0, 1fr) auto / minmax(0, 1fr); }

    .orders ul,
    .orders .mark-these { grid-area: auto; }
  }

  /* Otherwise it goes under the board. */
  @media (width < 960px) {
    .with-orders main { grid-template-rows: auto 1fr; row-gap: 0.6rem; }
    .with-orders .beside { grid-area: 1 / 2 / span 2; align-self: start; }
  }

  /* On a small laptop, everything shrinks a little so that the hints stay in the window. The width
     leaves out only a zoomed window that's a fraction of a pixel wider than a phone's. */
  @media (width >= 761px) and (height <= 760px) {
    :root { font-size: 81.25%; --font-size: 1rem; }
  }

  @media (width >= 1500px) and (height >= 920px) {
    :root { font-size: 118.75%; }
  }
}
