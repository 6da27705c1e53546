#parts { outline: none }

/* The limits take two more columns, which would push each row's buttons out of sight. */
.has-limits :global(thead button) {
  height: auto;
  padding-block: 0.35rem;
  text-align: inherit;
  white-space: normal;
}

.fleet-names {
  display: inline-flex;
  flex-wrap: wrap;
  gap: 0 0.7rem;
  font-size: 0.82rem;
}
