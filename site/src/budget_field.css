.money-field {
  position: relative;
  display: grid;
  gap: 0.5rem;
}

h2 label { font: inherit }

.budget .input, .budget input {
  font-size: 1.35rem;
  font-weight: 600;
}

.budget .input { height: 3rem }

/* This appears as the field is left. If it took up room, it would move what was being clicked. */
.field-error {
  position: absolute;
  inset: calc(100% + 0.35rem) 0 auto;
  z-index: 2;
  padding: 0.5rem 0.7rem;
  border: 1px solid currentColor;
  border-radius: 0.5rem;
  background: var(--card);
  box-shadow: 0 2px 10px #0002;
  pointer-events: none;
}
