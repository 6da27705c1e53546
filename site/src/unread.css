.unread {
  display: flex;
  flex-wrap: wrap;
  align-items: center;
  gap: 0.5rem;
  margin-bottom: var(--gutter);
}

.unread span { margin-inline-end: auto }
