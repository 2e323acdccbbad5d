/* The colors, the type, and the parts that several views use. */

:root {
  --night: #0b1026;
  --panel: #121938;
  --raised: #232c5a;
  --paper: #f3f5ff;
  --dim: #a3add6;
  --lamp: #ffd479;
  --right: #6fe0ae;
  --wrong: #ff8d98;
  --radius: 10px;
  --sign-width: 4.5rem;
  --font-sans: "Avenir Next", "Segoe UI", Helvetica, Arial, sans-serif;
  --font-heading: "Iowan Old Style", Palatino, Georgia, "Times New Roman", serif;

  /* These are the shapes of the pictures, as src/drawing lays them out. */
  --board-shape: 740 / 700;
  --street-shape: 520 / 300;
}

html,
body,
.page {
  background: var(--night);
  color: var(--paper);
}

.panel {
  padding: 0.75rem 1rem;
  border-radius: 18px;
  background: var(--panel);
}

.segmented { background: var(--panel); }
.segmented [aria-pressed="true"] { background: #333e7a; }

.gold-edged {
  border: 1px solid rgb(255 212 121 / 0.5);
  background: none;
  color: var(--lamp);
}

.gold-edged:enabled:hover {
  background: var(--lamp);
  color: var(--night);
}
