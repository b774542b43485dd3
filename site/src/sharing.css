.sharing { display: flex; flex-wrap: wrap; justify-content: center; gap: 0 0.75rem; padding: 0.25rem; border-top: 1px solid var(--border) }

/* This is as wide as its longer label, so that the row wraps in the same way with either. */
.sharing button:first-child { min-width: 9em }
