@import "stet/look";

@palette { color: #c23b2b; gray: warm }

:root {
  color-scheme: light;
  --ink: #26223a;
  --paper: #fbf4e4;
  --ivory: #fffaf0;
  --red: #c23b2b;
  --gold: #f2b84b;
  --teal: #1d6b6b;
  --ochre: #8a5200;
  --tent: #fbe7b8;
  --ray: #f7d896;
  --skin: #b4c1dc;
  --font-size: 15px;
  --font-heading: Rockwell, "Roboto Slab", Georgia, "DejaVu Serif", serif;
}

h1, h2, h3, p { margin: 0 }
h2 { font-family: var(--font-heading) }
body { background: var(--paper); color: var(--ink) }

main {
  display: grid;
  grid-template-columns: minmax(0, 1fr);
  gap: 1rem 1.5rem;
  max-width: 88rem;
  margin: 0 auto;
  padding: 1rem clamp(0.75rem, 2vw, 1.75rem) 3rem;
}

@media (min-width: 60rem) {
  main { grid-template-columns: minmax(0, 1fr) 28rem }

  /* Found elephants push the pieces down, and she has to be seen while those are changed. */
  main:has(.found) .stage { position: sticky; top: 0.5rem }
}

.masthead { grid-column: 1 / -1; display: flex; flex-wrap: wrap; align-items: baseline; gap: 0.1rem 1.25rem }
.masthead h1 { font-size: clamp(1.9rem, 4vw, 2.5rem); font-weight: 800; color: var(--red) }
.masthead p { font-size: 1rem }

@media print {
  body { background: none }
  main { display: none }
}

/* The picture */

.picture { display: block; width: 100%; user-select: none; stroke-linecap: round; stroke-linejoin: round }
.picture .tent { fill: var(--tent) }
.picture .ray { fill: var(--ray) }
.picture .wall { fill: color-mix(in srgb, var(--tent) 60%, white) }
.picture .floor { fill: var(--teal) }
.picture .spots { stroke: var(--ray); stroke-width: 14; stroke-dasharray: 0 56 }
.picture .cut { stroke: var(--ink); stroke-width: 1.5; stroke-dasharray: 7 7; opacity: 0.55 }
.picture .skin { fill: var(--skin) }
.picture .ivory { fill: var(--ivory) }
.picture .blanket { fill: var(--red) }
.picture .gold { fill: var(--gold) }
.picture .teal { fill: var(--teal) }
.picture .blush { fill: #eab3b6 }
.picture .mouse { fill: #d9c3a5 }
.picture .ink { fill: var(--ink) }
.picture :is(.line, .crease, .braid) { fill: none }
.picture :is(.line, .outlined) { stroke: var(--ink); stroke-width: 3 }
.picture .tail { stroke-width: 5 }
.picture .crease { stroke: #7f8db3; stroke-width: 3 }
.picture .braid { stroke: var(--gold); stroke-width: 5 }
.picture text { font: 800 33px var(--font-heading); text-anchor: middle; dominant-baseline: central; fill: var(--ink) }
.picture .spotlight { fill: none }
main:has(.ladder input:focus) .picture .selected .spotlight { fill: var(--ivory) }
.picture .unchosen { opacity: 0.4 }
.picture .strip { transition: translate 0.9s cubic-bezier(0.6, 0, 0.3, 1) }
.picture .number { transition: opacity 0.3s 0.6s }
.picture .number.absent { opacity: 0; transition-delay: 0s }
.picture .number circle { fill: var(--ivory) }
.picture .number:last-child circle { fill: var(--gold) }
.picture .number text { font-size: 24px }
.picture.dragging :is(.strip, .number) { transition: none }

/* Gliding back would show her slid, for a moment, on letters that make no words. */
.picture.unfinished :is(.strip, .number) { transition: none }

/* The lights are down until she's finished. */
.picture.unfinished { --tent: #ebe6dc; --ray: #e0dacd }
.picture.unfinished .handle { display: none }
.picture :is(.tent, .ray, .wall) { transition: fill 0.6s }

@media (prefers-reduced-motion: reduce) {
  .picture :is(.strip, .number) { transition: none }
}
