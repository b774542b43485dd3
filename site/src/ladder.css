.ladder {
  display: grid;
  grid-template-columns: minmax(0, 1fr) minmax(0, 1.9fr) minmax(0, 1fr);
  grid-template-rows: auto;
  grid-auto-rows: 1.75rem;
  gap: 3px 5px;
}

.heading { grid-row: 1; padding-bottom: 0.2rem; font-size: 0.75rem; text-align: center; white-space: nowrap; color: var(--muted-foreground) }
.key i { margin: 0 0.15rem; padding: 0.05rem 0.5rem; border-radius: 1rem; font-style: normal; font-weight: 600 }
.standing { background: #d9ece7; color: var(--teal) }
.slid { background: #fdebc0; color: var(--ochre) }

input {
  width: 100%;
  height: 100%;
  min-height: 0;
  scroll-margin-top: 5rem;
  padding: 0;
  border: 2px solid #7f8db3;
  background: #e3e8f3;
  color: var(--ink);
  font: 800 16px var(--font-heading);
  text-align: center;
  text-transform: uppercase;
}

input.top { grid-column: 1; border-radius: 16px 4px 4px 16px }
input.foot { grid-column: 3; border-radius: 4px 16px 16px 4px }
input.long { font-size: clamp(10px, 3vw, 14px) }
input.selected { border-color: var(--ink); background: white }
input:focus-visible { outline: 2px solid var(--ink); outline-offset: 0 }

.word { position: relative; grid-column: 2; display: flex; align-items: center; justify-content: space-between; gap: 0.25rem; padding: 0 0.5rem; border-radius: 4px }
.word.selected { box-shadow: inset 0 0 0 1.5px currentColor }
.word small { flex: none; font-size: 0.72rem; font-weight: 600 }
.word:is(.unlisted, .repeated) { background: #fbdcd6; color: #a3291b }
.word button { position: absolute; inset: 0; display: flex; align-items: center; justify-content: space-between; min-height: 0; padding: 0 0.5rem; border-radius: inherit; color: inherit; cursor: pointer }
.word button:hover { background: rgb(0 0 0 / 6%) }
.word button:focus-visible { z-index: 1; outline: 2px solid var(--ink); outline-offset: 0 }
.mine .letters { text-decoration: underline 2px; text-underline-offset: 2px }
.letters { overflow: hidden; text-overflow: ellipsis; white-space: nowrap; font: 700 0.95rem var(--font-heading); text-transform: uppercase }
.open .letters { opacity: 0.75 }
.word:is(.unlisted, .repeated) .letters { font-size: 0.85rem }
.lower { font-weight: 400 }
