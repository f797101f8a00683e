@import "stet/look";

@palette { color: #a9dd5c; gray: cool }

:root {
  --font-heading: ui-rounded, Georgia, serif;
}

body { background: #0c1226 }

main { padding: 12px 20px 20px }
