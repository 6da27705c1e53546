.fleets {
  display: grid;
  grid-template-columns: repeat(auto-fill, minmax(min(18rem, 100%), 1fr));
  gap: 0.75rem;
  margin: 0;
  padding: 0;
  outline: none;
}

.fleets:empty { display: none }

li {
  display: grid;
  grid-template-columns: minmax(0, 1fr) auto;
  align-items: center;
  margin: 0;
  padding: 0.5rem 0.5rem 0.7rem 0.9rem;
  border-radius: 0.6rem;
  background: color-mix(in srgb, var(--fleet) 10%, transparent);
}

strong { overflow-wrap: anywhere }

small {
  grid-column: 1 / -1;
  color: var(--muted-foreground);
}
