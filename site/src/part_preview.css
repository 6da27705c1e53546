/* Its height is fixed so that the form's buttons don't jump as the forecast comes and goes. */
.preview {
  display: grid;
  align-content: center;
  gap: 0.5rem;
  min-height: 11.5rem;
  padding: 0.75rem 0.9rem;
  border-radius: 0.6rem;
  background: var(--muted);
  color: var(--muted-foreground);
  font-size: 0.82rem;
}

p { margin: 0 }
p:only-child { text-align: center }

ol {
  display: flex;
  align-items: end;
  gap: 0.25rem;
  height: 6.6rem;
  margin: 0;
  padding: 0;
  overflow: auto hidden;
  font-size: 0.72rem;
}

li {
  display: grid;
  flex: 1;
  margin: 0;
  text-align: center;
}

.bar {
  min-height: 1px;
  border-radius: 0.2rem 0.2rem 0 0;
  background: color-mix(in srgb, var(--primary) 35%, transparent);
}

.is-owned { color: var(--foreground); font-weight: 700 }
.is-owned .bar { background: var(--primary) }
