.controls { display: flex; flex-wrap: wrap; gap: 6px }

button { border-color: transparent; border-radius: 999px; background: var(--panel) }
button:hover { background: var(--raised) }
button[aria-pressed="true"] { background: var(--paper); color: var(--night) }

@media (max-width: 640px) {
  .controls { display: grid; grid-template-columns: repeat(4, 1fr); width: 100% }
  button { gap: 4px; padding-inline: 4px }
  button:last-of-type { grid-column: span 2 }
}
