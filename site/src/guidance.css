.example-note {
  margin: 0 0 var(--gutter);
  color: var(--muted-foreground);
}

.example-note strong { color: var(--foreground) }

.start-afresh {
  display: flex;
  flex-wrap: wrap;
  align-items: center;
  gap: 0.5rem 1rem;
  margin: 0;
}

.nothing {
  justify-items: center;
  padding-block: 5rem;
  text-align: center;
}

.nothing > :global(svg) {
  width: 3rem;
  height: 3rem;
  color: var(--primary-text);
}

.nothing p { margin: 0 }
.nothing .row { justify-content: center }

h2 { outline: none }

ol {
  display: grid;
  gap: 0.6rem;
  margin: 0 0 1rem;
  padding-inline-start: 1.25rem;
}
