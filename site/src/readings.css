.charge { font-variant-numeric: tabular-nums }
.plus { color: var(--plus) }
.minus { color: var(--minus) }

.totals {
  display: grid;
  grid-template-columns: repeat(7, 1fr);
  margin: 0;
  border-radius: 12px;
  background: var(--panel);
}

.totals div { padding: 5px 0; text-align: center; line-height: 1.25 }
.totals div:last-child { border-radius: inherit; background: var(--raised) }
.totals dt { color: var(--quiet); font-size: 0.8rem }
.totals dd { margin: 0; font-size: clamp(1rem, 1.8vw, 1.5rem) }
