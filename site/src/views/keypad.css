/* The second column is for a sign's button, and is otherwise empty. */
.keypad {
  display: grid;
  grid-template-columns: minmax(0, 1fr) auto;
  align-content: center;
  row-gap: 0.5rem;
}

header {
  display: flex;
  grid-column: span 2;
  align-items: center;
  justify-content: space-between;
  gap: 0.5rem;
}

.prompt {
  margin: 0;
  color: var(--dim);
}

.numbers,
.tools {
  display: grid;
  grid-auto-columns: minmax(0, 1fr);
  grid-auto-flow: column;
  grid-column: 1;
  gap: 0.4rem;
}

/* Beside a sign's button, the tools need their gaps for their names. */
.keypad:has(> :global(.sign-button)) .tools { gap: 0; }

button { touch-action: manipulation; }

.numbers button {
  height: 3rem;
  padding: 0;
  border: 1px solid transparent;
  background: var(--raised);
  color: var(--paper);
  font-size: 1.5rem;
  font-weight: 600;
}

.numbers button:enabled:hover { border-color: var(--dim); }

.numbers.pencil button {
  border: 1px dashed var(--dim);
  font-size: 1.05rem;
}

.tools button {
  flex-direction: column;
  gap: 0.15rem;
  height: 3rem;
  padding: 0;
  font-size: 0.8rem;
}

.keypad button[aria-pressed="true"] {
  background: var(--paper);
  color: var(--night);
}

.keypad .unsure button[aria-pressed="true"] {
  background: #4b58a8;
  color: var(--paper);
}
