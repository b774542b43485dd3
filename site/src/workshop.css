.workshop { display: flex; flex-direction: column; gap: 0.7rem; min-width: 0 }
header { display: flex; align-items: center; gap: 0.5rem }
h2 { flex: 1; font-size: 1.2rem; white-space: nowrap }

h3 { display: flex; flex-wrap: wrap; justify-content: space-between; align-items: baseline; gap: 0 0.5rem; margin-bottom: 0.3rem; font-size: 0.95rem }
h3 small { font: 400 0.8rem var(--font-sans); color: var(--muted-foreground) }

.suggestions { min-height: 13.5rem }
.suggestions :global([role=listbox]:not(:empty)) { max-height: 11.5rem; overflow-y: auto; padding: 0.25rem; border: 1px solid var(--border); border-radius: 8px; background: var(--ivory) }
.suggestions :global(.offer) { display: grid; grid-template-columns: 1fr 1.15fr 1.15fr; gap: 0.5rem; text-align: start; padding: 0.25rem 0.6rem; min-height: 0; font: 600 0.85rem/1.4 var(--font-heading); text-transform: uppercase; cursor: pointer }
.suggestions :global(.offer) { background: none }
.suggestions :global(.offer:hover) { background: #e3e8f3 }
.workshop:has(:global(.ladder input:focus)) :global(.offer[aria-selected=true]) { background: #e3e8f3 }
.offered { font-weight: 800 }
.offered.taken::after { content: " ✓" }
.made.standing { color: var(--teal) }
.made.slid { color: var(--ochre) }
.nothing { padding: 1rem; border: 1px dashed var(--input); border-radius: 8px; color: var(--muted-foreground) }

@media (pointer: coarse) {
  .suggestions :global(.offer) { padding-block: 0.55rem }
}

@media (max-width: 24rem) {
  header { gap: 0.1rem }
  h2 { font-size: 1.05rem }
}
