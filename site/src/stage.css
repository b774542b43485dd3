.stage {
  container-type: inline-size;
  align-self: start;
  overflow: hidden;
  border: 3px solid var(--ink);
  border-radius: 14px;
  background: var(--ivory);
}

/* The box keeps its shape when legs are added, so that nothing below it jumps. */
.stage :global(.picture) { aspect-ratio: 4 / 3; max-height: max(20rem, 100dvh - 13.5rem); touch-action: pan-y pinch-zoom; cursor: grab; scroll-margin-top: 5rem }
.stage :global(.picture.dragging) { cursor: grabbing }
.stage :global(.picture.unfinished) { cursor: default }

.caption { display: flex; align-items: center; gap: 0.5rem 1.25rem; min-height: 5.75rem; padding: 0.6rem 1rem; border-top: 3px solid var(--ink) }
.count { font: 700 1.25rem/1 var(--font-heading); white-space: nowrap }
.count b { font-size: 3.25rem; color: var(--red) }
.reading { display: grid; grid-template-columns: minmax(0, 1fr); align-items: center; flex: 1; min-width: 0 }
.reading > div { grid-area: 1 / 1 }
.room { visibility: hidden }
.reading small { color: var(--muted-foreground) }
.words, .room p { font: 700 0.95rem/1.45 var(--font-heading); text-transform: uppercase; color: #7d766f; transition: color 0.4s }
.words.current.standing { color: var(--teal) }
.words.current.slid { color: var(--ochre) }
.controls { display: flex; gap: 0.4rem }

@media (min-width: 60rem) {
  .room { display: none }
}

@container (max-width: 44rem) {
  .caption { flex-wrap: wrap; justify-content: space-between }
  .count b { font-size: 2.5rem }
  .reading { order: 1; flex-basis: 100% }
  .words, .room p { font-size: 0.8rem }
}
