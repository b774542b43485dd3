.finder { padding-bottom: 0.8rem; border-bottom: 1px solid var(--border) }
form { display: grid; grid-template-columns: auto minmax(0, 1fr); align-items: center; gap: 0.4rem 0.6rem }
label { margin: 0; font: 700 0.95rem var(--font-heading) }
input { width: 100%; font-size: 16px }
form button { grid-column: 2; justify-self: start; margin: 0; padding-inline: 0.6rem; white-space: nowrap }

.outcome { display: flex; align-items: center; gap: 0.5rem }
.outcome:has(.report:not(:empty)) { margin-top: 0.5rem }
.report { flex: 1; min-width: 0; font-size: 0.9rem; overflow-wrap: anywhere }
.trouble { color: #a3291b }

.found { display: grid; grid-template-columns: repeat(auto-fill, minmax(8.5rem, 1fr)); gap: 0.5rem; margin: 0.5rem 0 0; padding: 0; list-style: none; outline: none }
li { margin: 0 }
.pose { display: block; font-size: 0.7rem; font-weight: 400 }
.pose.standing { color: var(--teal) }
.pose.slid { margin-top: 0.25rem; padding-top: 0.25rem; border-top: 1px dashed var(--input); color: var(--ochre) }
