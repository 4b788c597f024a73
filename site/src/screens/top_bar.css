/* An em is --unit here, which street_layouts.css sets. A length names --unit only where the text has
   a size of its own, and never uses rem. */
.top-bar {
  display: grid;
  grid-template-columns: 1fr minmax(0, auto) 1fr;
  align-items: center;
  gap: 0.3em 1em;
  padding: 0.35em 1em;
  color: var(--cream);
  font-size: var(--unit);
}

h1 { margin: 0; font: italic bold 1.4em var(--font-heading); white-space: nowrap }

.progress { display: flex; align-items: center; justify-content: center; gap: min(0.3em, 0.8vw); min-width: 0; margin: 0; padding: 0 }

.progress li {
  --widest: 6.6vw;
  display: grid;
  place-content: center;
  width: min(1.65 * var(--unit), var(--widest));
  min-width: 0;
  aspect-ratio: 1;
  margin: 0;
  border-radius: 50%;
  background: var(--plum);
  font-size: 0.8em;
  line-height: 1;
}

.progress .heard { color: var(--ink); font-size: 1em; font-weight: bold }
.progress .wise { background: var(--gold) }
.progress .dither { background: #cbbfce }
.progress .blunder { background: var(--alarm) }

.tools { display: flex; justify-content: end; gap: 0.4em }
.tools button { --side: 2em; width: var(--side); height: var(--side); min-height: 0; border: 0; background: var(--plum); color: var(--cream) }
.tools :global(svg) { font-size: inherit }

@media (pointer: coarse) {
  .tools button { --side: 2.75em }
}
