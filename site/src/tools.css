.tools { display: flex; align-items: center; gap: 0.4rem }
.tight { gap: 0 }
.even button { flex: 1; padding-inline: 0.4rem; white-space: nowrap }
.leg-count { font-weight: 600; white-space: nowrap }

@media (max-width: 24rem) {
  .even :global(svg) { display: none }
}
