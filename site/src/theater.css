.theater {
  position: relative;
  /* A finger can't scroll by the stage, so it must never fill the window. */
  width: min(100%, 88dvh * 1200 / 680);
  margin-inline: auto;
  aspect-ratio: 1200 / 680;
  border-radius: 14px;
  background: #1d2b55;
  box-shadow: 0 0 0 1px rgb(255 255 255 / 0.1), 0 16px 40px rgb(0 0 0 / 0.4);
}

canvas {
  position: absolute;
  inset: 0;
  width: 100%;
  height: 100%;
  border-radius: inherit;
}

#stage { cursor: grab; touch-action: none }
#stage:active { cursor: grabbing }

.replaying { box-shadow: 0 0 0 3px var(--replay) }
.replaying #stage { cursor: not-allowed }

.notices {
  position: absolute;
  inset: 1.5% 0 auto;
  display: flex;
  flex-wrap: wrap;
  justify-content: center;
  gap: 6px;
  pointer-events: none;
}

.notice {
  margin: 0;
  padding: 0.15em 0.9em;
  border-radius: 999px;
  background: var(--paper);
  color: var(--night);
  font-weight: 600;
}

.notice.replay { background: var(--replay) }

.advice { width: 100%; margin: 0; color: var(--paper); font-size: clamp(0.75rem, 1.1vw, 1rem); text-align: center }
.advice span { padding: 0.2em 0.7em; border-radius: 999px; background: var(--night) }

.hint {
  position: absolute;
  inset: 46% 0 auto;
  margin: 0;
  color: var(--paper);
  font: italic clamp(0.95rem, 2vw, 1.7rem) var(--font-heading);
  text-align: center;
  text-shadow: 0 1px 8px var(--night);
  pointer-events: none;
}

.key-help {
  display: none;
  position: absolute;
  inset: 0 0 auto;
  width: fit-content;
  margin: 0 auto;
  padding: 0 0.7em;
  border-radius: 0 0 8px 8px;
  background: var(--night);
  color: var(--paper);
  font-size: 0.75rem;
  line-height: 1.2;
  pointer-events: none;
}

#stage:focus-visible ~ .key-help { display: block }
#stage:focus-visible ~ .notices { top: 1.2rem }
