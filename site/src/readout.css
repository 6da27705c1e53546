/* It sits in the chart's top right corner, which a falling curve leaves empty. */
.readout {
  position: absolute;
  top: 1.75rem;
  right: 0;
  display: grid;
  gap: 0.15rem;
  width: 18rem;
  padding: 0.75rem 0.9rem;
  border: 1px solid var(--border);
  border-radius: 0.6rem;
  background: color-mix(in srgb, var(--card) 92%, transparent);
  box-shadow: 0 2px 10px #0001;
  pointer-events: none;
}

.readout:empty { display: none }

small {
  color: var(--primary-text);
  font-size: 0.7rem;
  font-weight: 600;
  letter-spacing: 0.05em;
  text-transform: uppercase;
}

strong {
  color: var(--foreground);
  font-size: 1.05rem;
  overflow-wrap: anywhere;
}

p { margin: 0 }

@media (width < 42rem) {
  .readout {
    position: static;
    align-content: start;
    width: auto;
    min-height: 7.75rem;
    margin: 0.75rem -1rem 0 calc(-1 * var(--axis-width));
    box-shadow: none;
  }
}
