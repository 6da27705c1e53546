.summary {
  grid-template-columns: minmax(0, 1fr) 15rem;
  align-items: center;
  column-gap: 2rem;
}

.trials {
  display: grid;
  grid-template-columns: repeat(auto-fill, minmax(min(17rem, 100%), 1fr));
  gap: var(--gutter);
  margin: 0;
  padding: 0;
  outline: none;
}

.trial { gap: 0.6rem; margin: 0 }
.trial > header { flex-wrap: nowrap; min-height: 2rem }
.trial .row { --gap: 0.25rem; flex: none }

dl {
  display: grid;
  grid-template-columns: minmax(0, 1fr) auto auto;
  gap: 0.3rem 0.9rem;
  margin: 0;
  font-size: 0.88rem;
}

dl > div { display: contents }

dt {
  overflow: hidden;
  color: inherit;
  font: inherit;
  text-overflow: ellipsis;
  white-space: nowrap;
}

dd { margin: 0; text-align: end }
.weight { font-weight: 600 }
.days { color: var(--muted-foreground) }

@media (width < 42rem) {
  .summary { grid-template-columns: minmax(0, 1fr) }
}
