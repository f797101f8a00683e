.controls, .replay-controls { display: flex; flex-wrap: wrap; gap: 6px }

button { border-color: transparent; border-radius: 999px; background: var(--panel) }
button:hover:enabled { background: var(--raised) }
button[aria-pressed="true"]:enabled { background: var(--paper); color: var(--night) }

.controls button { gap: 4px; padding-inline: 0.65em }

.replay-controls { justify-content: center }
.replay-controls button { gap: 4px; min-height: 2rem; padding: 0 0.65em; font-size: 0.8rem }

@media (max-width: 640px) {
  .controls { display: grid; grid-template-columns: repeat(4, 1fr); width: 100% }
  button { gap: 4px; padding-inline: 4px }
  .controls button { padding-inline: 4px; line-height: 1; white-space: normal }

  .replay-controls { display: grid; grid-template-columns: repeat(4, 1fr); width: 100% }
  .replay-controls button { min-height: 2.5rem; padding: 0 4px; font-size: 0.75rem }
  .replay-controls button:nth-child(-n + 4) { flex-direction: column; gap: 0; border-radius: 12px }
  .replay-controls button:nth-child(n + 5) { grid-column: span 2 }
}
