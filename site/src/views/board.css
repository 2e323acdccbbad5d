.board {
  position: relative;
  border-radius: 18px;
  background: var(--panel);
  user-select: none;
}

canvas {
  display: block;
  width: 100%;
  aspect-ratio: var(--board-shape);
}

/* The canvas draws the selection, so these show only the pointer and the keyboard's focus. */
button {
  position: absolute;
  min-width: 0;
  min-height: 0;
  padding: 0;
  border-radius: 10px;
  background: none;
  cursor: pointer;
  touch-action: manipulation;
}

@media (hover: hover) {
  button:hover { background: rgb(255 255 255 / 0.06); }
}
