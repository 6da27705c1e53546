.top-bar {
  display: flex;
  flex-wrap: wrap;
  align-items: center;
  gap: 0 2rem;
  min-height: 3.5rem;
  padding-inline: max(var(--gutter), (100% - var(--page-width)) / 2);
  background: #12233f;
}

/* These are named one by one so that a dialog that's opened from the bar keeps its own colors. */
h1, .top-bar :global([role="tablist"]), .tools > :global(button) {
  color-scheme: dark;
  color: #fff;
}

h1 {
  display: flex;
  align-items: center;
  gap: 0.6rem;
  margin: 0;
  font-size: 1.05rem;
}

h1 :global(svg) { color: #f6b73c }

.top-bar :global([role="tablist"]) {
  align-self: stretch;
  margin: 0;
  border: 0;
  box-shadow: none;
}

.top-bar :global([role="tab"]) {
  --muted-foreground: #b9c5d9;
  height: auto;
  min-height: 2.75rem;
}

.tools {
  display: flex;
  gap: 0.15rem;
  margin-inline-start: auto;
}

main > :global([role="tabpanel"]) { margin: 0; padding: 0 }

main {
  max-width: calc(var(--page-width) + 2 * var(--gutter));
  margin-inline: auto;
  padding: var(--gutter) var(--gutter) 5rem;
}

@media (width < 46rem) {
  .top-bar { column-gap: 0.5rem; padding-top: 0.35rem }
  h1 { font-size: 1rem }
  .top-bar :global([role="tablist"]) { order: 1; width: 100% }
}
