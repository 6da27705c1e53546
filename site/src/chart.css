/* It's isolated so that no part of it, such as the handle, can rise above what lies over it. */
.chart {
  --axis-width: 3rem;
  --strip-height: 1.75rem;
  --strip-gap: 0.5rem;
  isolation: isolate;
  margin: 0;
  padding: 0 1rem 0 var(--axis-width);
  color: var(--muted-foreground);
  font-size: 0.8rem;
}

figcaption {
  display: flex;
  flex-wrap: wrap;
  align-items: center;
  gap: 0.25rem 1.5rem;
  margin: 0 -1rem 0.25rem calc(-1 * var(--axis-width));
}

figcaption > span { margin-inline-end: auto }

.layers { position: relative }

.surface {
  cursor: ew-resize;
  touch-action: pan-y;
  user-select: none;
}

.legend {
  display: flex;
  flex-wrap: wrap;
  gap: 0.25rem 1rem;
  margin: 0;
  padding: 0;
  list-style: none;
}

.legend li { margin: 0 }

.plot {
  position: relative;
  height: clamp(14rem, 100vh - 26rem, 28rem);
}

/* Only the shapes are stretched. Words and dots are placed over them by percentages. */
.plot > * { position: absolute }

.plot > svg {
  width: 100%;
  height: 100%;
}

.days-tick {
  inset-inline: 0;
  border-top: 1px solid var(--border);
}

.days-tick span {
  position: absolute;
  right: calc(100% + 0.5rem);
  translate: 0 -55%;
}

.dollars-tick {
  top: calc(100% + var(--strip-gap) + var(--strip-height) + 0.25rem);
  translate: -50%;
}

path { vector-effect: non-scaling-stroke }
g :global(path) { fill: var(--fleet) }
.band { stroke: var(--card); stroke-width: 0.75 }
.beyond { opacity: 0.25 }

.line {
  fill: none;
  stroke: var(--foreground);
  stroke-linejoin: round;
}

.bought-line { stroke-width: 2.5 }
.beyond-line { stroke-width: 1.25; stroke-dasharray: 4 4; opacity: 0.55 }

.budget-line, .pointed {
  top: 0;
  bottom: calc(-1 * (var(--strip-gap) + var(--strip-height)));
}

.pointed {
  min-width: 2px;
  background: color-mix(in srgb, var(--foreground) 14%, transparent);
}

.budget-line {
  width: 2px;
  translate: -50%;
  background: var(--primary);
}

.budget-line span {
  position: absolute;
  left: 1rem;
  padding-inline: 0.25rem;
  translate: 0 -50%;
  background: var(--card);
  color: var(--primary-text);
  font-weight: 600;
  white-space: nowrap;
}

.on-the-right span { inset-inline: auto 1rem }

.dot {
  width: 0.8rem;
  height: 0.8rem;
  translate: -50% -50%;
  border: 2px solid var(--card);
  border-radius: 50%;
  background: var(--foreground);
}

.strip {
  display: block;
  width: 100%;
  height: var(--strip-height);
  margin-top: var(--strip-gap);
}

.cover { fill: var(--card) }

.axis-title {
  margin: 1.75rem 0 0;
  text-align: center;
}

@media (width < 42rem) {
  .chart { --axis-width: 2.5rem }
  .plot { height: 15rem }
  .legend { order: 1; width: 100%; margin-bottom: 0.5rem; column-gap: 0.6rem }
  figcaption { column-gap: 0 }
  .dollars-tick:nth-of-type(even) { display: none }
}
