header {
  display: flex;
  flex-wrap: wrap;
  align-items: center;
  gap: 0.4rem 0.75rem;
  min-height: 4.5rem;
  padding: 0.5rem 0;
}

hgroup {
  display: block;
  margin: 0 auto 0 0;
}

h1 {
  margin: 0;
  font-size: clamp(1.4rem, 3vw, 2rem);
  font-weight: 500;
}

h1 span {
  background: linear-gradient(var(--paper) 35%, #56609a);
  background-clip: text;
  padding-right: 0.1em;
  color: transparent;
  font-style: italic;
}
