.sign-notice {
  margin: 0;
  color: var(--lamp);
  font-size: 0.9rem;
  font-weight: 600;
  line-height: 1.15;
}

/* Each button joins one of the keypad's rows, since a laptop has no height to spare. */
.sign-button {
  height: auto;
  padding: 0 0.3rem;
  border: 1px solid rgb(255 212 121 / 0.5);
  background: none;
  color: var(--lamp);
  touch-action: manipulation;
}

.sign-button:enabled:hover {
  background: var(--lamp);
  color: var(--night);
}

.take-down { grid-column: span 3; }

.put-back {
  font-size: 0.8rem;
  line-height: 1.2;
  white-space: normal;
}

@media (max-width: 760px) {
  .sign-notice { font-size: 0.8rem; }
}
