.sign-notice {
  margin: 0;
  color: var(--lamp);
  font-size: 0.9rem;
  font-weight: 600;
  line-height: 1.15;
}

/* Both buttons have the same place, so a second press on one finds the other. Nothing that marks is
   above or below it, or within a scroll bar's width, since the other puzzle's page may be shorter. */
.sign-button {
  grid-area: 2 / 2 / span 2;
  width: var(--sign-width);
  height: auto;
  margin-left: 18px;
  padding: 0 0.3rem;
  font-size: 0.8rem;
  line-height: 1.2;
  white-space: normal;
  touch-action: manipulation;
}
