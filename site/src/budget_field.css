.budget {
  display: grid;
  gap: 0.5rem;
}

h2 label { font: inherit }

.input, input {
  font-size: 1.35rem;
  font-weight: 600;
}

.input { height: 3rem }
