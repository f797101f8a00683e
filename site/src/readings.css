.charge { font-variant-numeric: tabular-nums }
.plus { color: var(--plus) }
.minus { color: var(--minus) }

.totals {
  display: grid;
  grid-template-columns: repeat(7, 1fr);
  margin: 0;
  border-radius: 12px;
  background: var(--panel);
}

.totals div { padding: 5px 0; text-align: center; line-height: 1.25 }
.totals div:last-child { border-radius: inherit; background: var(--raised) }
.totals dt { color: var(--quiet); font-size: 0.8rem }
.totals dd { margin: 0; font-size: clamp(1rem, 1.8vw, 1.5rem) }

.frogs {
  display: grid;
  grid-template-columns: repeat(4, 1fr);
  gap: 8px;
  margin: 0;
  padding: 0;
  list-style: none;
}

.frogs li { min-width: 0; margin: 0; padding: 7px 12px; border-radius: 12px; background: var(--panel) }
.frogs p { display: flex; align-items: baseline; gap: 6px; margin: 0; white-space: nowrap }
.doing { flex: 1; overflow: hidden; color: var(--quiet); font-size: 0.8rem; text-overflow: ellipsis }
.contest { color: var(--quiet); font-size: 0.8rem; font-variant-numeric: tabular-nums }

.gauge { position: relative; height: 8px; margin: 6px 0; border-radius: 4px; background: var(--night) }
.pull { height: 100%; border-radius: inherit; background: #b9a23a }
.lifting .pull { background: #ffe14d; box-shadow: 0 0 8px #ffe14d }
.weight { position: absolute; inset-block: -3px; width: 2px; background: white }

.caption { min-height: 2.5em; margin: 0; color: var(--paper); font-size: 1.25rem; line-height: 1.25; text-align: center }

.commentary { flex: 1; min-height: 9rem; overflow-y: auto; padding: 0 4px }
.commentary h2 { margin: 0 0 8px; font-size: 1.1rem }
.commentary p, .commentary li { color: var(--quiet); font-size: 0.875rem; line-height: 1.35 }
.commentary p { margin: 0 0 7px }
.commentary ol { margin: 0; padding: 0; list-style: none }
.commentary li { margin: 0 0 7px; padding-left: 10px; border-left: 3px solid var(--raised) }
.commentary li:first-child { border-color: #ffe14d; color: var(--paper) }

@media (max-width: 760px) {
  .frogs { grid-template-columns: repeat(2, 1fr) }
  .totals dt, .contest { font-size: 0.72rem }
}
