.quantity {
  margin-inline: -0.45rem;
  padding: 0.15rem 0.45rem;
  border-radius: 0.3rem;
}

.is-extra { background: color-mix(in srgb, #f0b03a 30%, transparent) }

.money {
  display: grid;
  gap: 0.15rem;
  line-height: 1.1;
}

.money-bar {
  display: flex;
  min-width: 9rem;
  height: 0.75rem;
}

.agreed { background: light-dark(#23875a, #43b581) }
.disputed { background: repeating-linear-gradient(135deg, #f0b03a 0 3px, #f0b03a55 3px 6px) }
