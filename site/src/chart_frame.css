.zoom { display: flex }

/* The track is hidden, and overhangs the plot so that the thumb is the budget line's handle. */
.handle {
  --thumb: 1.5rem;
  position: relative;
  z-index: 1;
  display: block;
  width: calc(100% + var(--thumb));
  max-width: none;
  height: var(--thumb);
  min-height: 0;
  margin: 0 calc(var(--thumb) / -2) calc(var(--thumb) / -2);
  padding: 0;
  appearance: none;
  background: none;
  cursor: ew-resize;
}

.handle::-webkit-slider-runnable-track { height: var(--thumb); background: none }

.handle::-webkit-slider-thumb {
  width: var(--thumb);
  height: var(--thumb);
  margin: 0;
  appearance: none;
  border: 6px solid var(--primary);
  border-radius: 50%;
  background: var(--card);
  box-shadow: 0 1px 4px #0005;
}

.handle::-moz-range-thumb {
  box-sizing: border-box;
  width: var(--thumb);
  height: var(--thumb);
  border: 6px solid var(--primary);
  border-radius: 50%;
  background: var(--card);
}
