.sharing { display: flex; flex-wrap: wrap; justify-content: center; gap: 0 0.75rem; padding: 0.25rem; border-top: 1px solid var(--border) }
