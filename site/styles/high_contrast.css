/* A high-contrast theme replaces the page's colors, but not a canvas's. So each picture keeps the
   ground that it was drawn for, and the board's clear buttons get no borders to hide its selection. */
@media (forced-colors: active) {
  .board,
  canvas { forced-color-adjust: none; }

  canvas { background: var(--panel); }
  .board canvas { border-radius: inherit; }
  .board button { border: none; outline-color: var(--lamp); }

  /* A button that's on has the theme's own pair of colors, for all that's in it. */
  [aria-pressed="true"] { background: Highlight !important; forced-color-adjust: none; }

  [aria-pressed="true"],
  [aria-pressed="true"] * {
    color: HighlightText !important;
    text-decoration-color: currentColor !important;
  }
}
