.timeline { display: flex; flex-wrap: wrap; align-items: center; justify-content: center; gap: 4px 14px }

.track {
  display: grid;
  flex: 1 1 100%;
  grid-template: 0.85rem 1.15rem / 1fr auto 1fr;
  color: var(--quiet);
  font-size: 0.75rem;
  font-variant-numeric: tabular-nums;
  line-height: 0.85rem;
  white-space: nowrap;
}

/* Big has room for the buttons beside the track. */
:global(.big) .track { flex-basis: 14rem }

.shown { color: var(--paper); font-size: 0.95rem }
.replaying .shown { color: var(--replay) }
.latest { text-align: right }

.marks, input { grid-area: 2 / 1 / 3 / 4; height: 100% }
input { z-index: 1; width: 100%; min-height: 0; margin: 0; cursor: pointer }

/* The thumb's center stops half its width short of each end, and so do the marks. */
.marks { width: calc(100% - 16px); margin-inline: auto; overflow: visible }
.marks path { stroke: #ffe14d; stroke-width: 2px; vector-effect: non-scaling-stroke }

@media (max-width: 640px) {
  .track { grid-template-rows: 0.85rem 2rem }
}
