/* A dot stays with the word before it, so that no line begins with one. */
.entry { white-space: nowrap }

.mine { font-weight: 800; text-decoration: underline 2px; text-underline-offset: 2px; color: var(--ink) }
