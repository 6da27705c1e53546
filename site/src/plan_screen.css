.plan {
  display: grid;
  grid-template-columns: 19rem minmax(0, 1fr);
  grid-template-rows: auto auto 1fr;
  align-items: start;
  gap: var(--gutter);
}

.controls { grid-row: span 3; gap: 1.5rem }
.curve { outline: none }

/* Above the chart, this would make it jump during a drag. So it's below, and sticks in view. */
.advice {
  position: sticky;
  bottom: 0.5rem;
  background: var(--card);
}

.advice:empty { display: none }

@media (width < 60rem) {
  .plan { grid-template-columns: minmax(0, 1fr) }
  .curve { order: -1 }
  .controls { grid-row: auto }
}

@media (width >= 60rem) and (height >= 48rem) {
  .controls {
    position: sticky;
    top: var(--gutter);
    max-height: calc(100vh - 2 * var(--gutter));
    overflow-y: auto;
  }
}
