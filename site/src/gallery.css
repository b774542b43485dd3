.shelf { grid-column: 1 / -1; margin-top: 1rem }
h2 { margin-bottom: 0.6rem; font-size: 1.3rem }
ul { display: grid; grid-template-columns: repeat(auto-fill, minmax(min(18rem, 45%), 1fr)); gap: 1rem; margin: 0; padding: 0; list-style: none; outline: none }
li { position: relative; margin: 0 }

.poster {
  display: flex;
  flex-direction: column;
  gap: 0;
  width: 100%;
  height: 100%;
  padding: 0;
  overflow: hidden;
  border: 2px solid var(--ink);
  border-radius: 10px;
  background: var(--ivory);
  white-space: normal;
}

.poster:hover { box-shadow: 0 4px 0 var(--ink) }
.poster :global(.picture) { flex: none; width: 100%; height: auto; aspect-ratio: 4 / 3; border-bottom: 2px solid var(--ink) }
.name { margin: auto; padding: 0.45rem 0.6rem; font: 700 0.75rem/1.35 var(--font-heading); text-align: center; text-transform: uppercase }
.release { position: absolute; top: 0.4rem; left: 0.4rem; background: var(--ivory) }
.poster :global(.handle) { display: none }

li:nth-child(5n + 2) { --tent: #d9eee6; --ray: #bfe1d5 }
li:nth-child(5n + 4) { --tent: #e9e0f4; --ray: #dacbec }
li:nth-child(5n + 5) { --tent: #fbdfd6; --ray: #f6c9bb }
