@import "stet/look";

@palette { color: #a9dd5c; gray: cool }

:root {
  --font-heading: ui-rounded, Georgia, serif;
  --paper: #fff3d6;
  --night: #0c1226;
  --panel: #172040;
  --raised: #25315c;
  --quiet: #aeb9dc;
  --plus: #ff9185;
  --minus: #78c4ff;
  --replay: #ffb454;

  /* The words grow with a projector's picture. */
  font-size: max(100%, min(1.2vw, 2vh));
}

html, body, main { background: var(--night) }

main { display: grid; grid-template-columns: minmax(0, 1fr); gap: 12px 18px; padding: 12px }

main > header { display: flex; flex-wrap: wrap; align-items: center; justify-content: space-between; gap: 8px }
hgroup { display: flex; flex-flow: row wrap; align-items: baseline; gap: 0 14px }
hgroup p { margin: 0; color: var(--quiet) }
h1 { margin: 0; color: #cdef7c; font-size: 2rem }

.show, aside { display: flex; flex-direction: column; gap: 8px }
aside { gap: 14px }

@media (min-width: 1000px) {
  /* The stage is as wide as it can be while its figures still fit under it. */
  main {
    grid-template-columns: minmax(0, max(42rem, (100dvh - 18.75rem) * 1200 / 680)) 19rem;
    place-content: center;
    min-height: 100dvh;
    padding-inline: 18px;
  }

  main > header { grid-column: 1 / -1 }

  /* The side column takes the stage's height, and never stretches it. */
  aside { contain: size; overflow-y: auto }
}

/* A low window narrows the page too, and the buttons need the room. */
@media (641px <= width <= 1140px), (width > 1140px) and (height < 720px) {
  hgroup p { display: none }
}

main.big {
  grid-template-columns: minmax(0, max(54rem, (100dvh - 11rem) * 1200 / 680));
  justify-content: center;
}

.big aside, .big hgroup p { display: none }
