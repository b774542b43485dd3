.room { position: relative; min-height: 2.7rem }
.hint { font-size: 0.9rem; color: var(--muted-foreground) }
.cautions { position: absolute; inset: 50% 0 auto; translate: 0 -50% }
.cautions:not(:empty) { display: grid; align-content: center; min-height: 100%; padding: 0.2rem 0.6rem; border-radius: 8px; background: var(--ink); color: var(--ivory); font-size: 0.85rem; line-height: 1.25 }

/* On a small screen, a notice would otherwise be out of sight of the lower fields. */
.room:has(.cautions p) { position: sticky; top: 0.5rem; z-index: 2 }
.room:has(.cautions p) .hint { visibility: hidden }
