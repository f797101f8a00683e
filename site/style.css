@import "stet/look";

@palette { color: #a9dd5c; gray: cool }

:root {
  --font-heading: ui-rounded, Georgia, serif;
  --paper: #fff3d6;
  --night: #0c1226;
  --panel: #172040;
  --raised: #25315c;
  --quiet: #aeb9dc;
  --plus: #ff9185;
  --minus: #78c4ff;
}

body, main { background: var(--night) }

main { padding: 12px 20px 20px }

main > header { display: flex; flex-wrap: wrap; align-items: center; justify-content: space-between; gap: 8px }
