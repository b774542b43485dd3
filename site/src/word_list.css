/* A dot stays with the word before it, so that no line begins with one. */
.entry { white-space: nowrap }
