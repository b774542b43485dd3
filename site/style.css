@import "stet/look";

@palette { color: #c23b2b; gray: warm }

:root {
  color-scheme: light;
  --ink: #26223a;
  --paper: #fbf4e4;
  --ivory: #fffaf0;
  --red: #c23b2b;
  --gold: #f2b84b;
  --teal: #1d6b6b;
  --skin: #b4c1dc;
  --font-heading: Rockwell, "Roboto Slab", Georgia, "DejaVu Serif", serif;
}

/* The picture */

.picture { display: block; width: 100%; user-select: none; stroke-linecap: round; stroke-linejoin: round }
.picture .tent { fill: #fbe7b8 }
.picture .ray { fill: #f7d896 }
.picture .wall { fill: #fdf0d0 }
.picture .floor { fill: var(--teal) }
.picture .spots { stroke: #f7d896; stroke-width: 14; stroke-dasharray: 0 56 }
.picture .cut { stroke: var(--ink); stroke-width: 1.5; stroke-dasharray: 7 7; opacity: 0.55 }
.picture .skin { fill: var(--skin) }
.picture .ivory { fill: var(--ivory) }
.picture .blanket { fill: var(--red) }
.picture .gold { fill: var(--gold) }
.picture .teal { fill: var(--teal) }
.picture .blush { fill: #eab3b6 }
.picture .mouse { fill: #d9c3a5 }
.picture .ink { fill: var(--ink) }
.picture :is(.line, .crease, .braid) { fill: none }
.picture :is(.line, .outlined) { stroke: var(--ink); stroke-width: 3 }
.picture .tail { stroke-width: 5 }
.picture .crease { stroke: #7f8db3; stroke-width: 3 }
.picture .braid { stroke: var(--gold); stroke-width: 5 }
.picture text { font: 800 33px var(--font-heading); text-anchor: middle; dominant-baseline: central; fill: var(--ink) }
.picture .unchosen { opacity: 0.4 }
.picture .strip { transition: translate 0.9s cubic-bezier(0.6, 0, 0.3, 1) }
