.importance {
  display: grid;
  grid-template-columns: minmax(0, 1fr);
  gap: 0.9rem;
}

.fleet {
  display: flex;
  flex-wrap: wrap;
  justify-content: space-between;
  align-items: baseline;
  gap: 0.1rem 0.5rem;
}

.name {
  flex: 1 1 0;
  overflow: hidden;
  font-weight: 500;
  text-overflow: ellipsis;
  white-space: nowrap;
}

.slider {
  width: 100%;
  min-height: 1.4rem;
  height: 1.4rem;
  margin: 0;
  padding: 0;
  appearance: none;
  border-image: none;
  background: linear-gradient(to right, var(--fleet) var(--filled), var(--border) 0) center / 100% 4px no-repeat;
}

.slider::-webkit-slider-runnable-track { height: 1rem; background: none }
.slider::-webkit-slider-thumb {
  margin: 0;
  border: 0;
  background: var(--fleet);
  box-shadow: 0 1px 3px #0004;
}
.slider::-moz-range-track, .slider::-moz-range-progress { background: none }
.slider::-moz-range-thumb { border: 0; background: var(--fleet) }

small {
  color: var(--muted-foreground);
  font-size: 0.78rem;
}

b { color: var(--foreground) }

.division {
  display: flex;
  height: 0.7rem;
  overflow: hidden;
  border-radius: 1rem;
  background: var(--border);
}

.division > div {
  border-inline-end: 2px solid var(--card);
  background: var(--fleet);
  transition: width 0.15s;
}

.division > div:last-child { border: 0 }
