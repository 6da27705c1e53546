#parts { outline: none }

.fleet-names {
  display: inline-flex;
  flex-wrap: wrap;
  gap: 0 0.7rem;
  font-size: 0.82rem;
}
