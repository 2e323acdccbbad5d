.sign-notice {
  margin: 0;
  color: var(--lamp);
  font-size: 0.9rem;
  font-weight: 600;
  line-height: 1.15;
}

@media (max-width: 760px) {
  .sign-notice { font-size: 0.8rem; }
}
