.stepper {
  display: flex;
  align-items: center;
  white-space: nowrap;
}
