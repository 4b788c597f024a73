.top-bar {
  display: grid;
  grid-template-columns: 1fr minmax(0, auto) 1fr;
  align-items: center;
  gap: 0.3rem 1rem;
  padding: 0.35rem 1rem;
  color: var(--cream);
}

h1 { margin: 0; font: italic bold 1.4rem var(--font-heading); white-space: nowrap }

.progress { display: flex; align-items: center; justify-content: center; gap: min(0.3rem, 0.8vw); min-width: 0; margin: 0; padding: 0 }

.progress li {
  display: grid;
  place-content: center;
  width: min(1.65rem, 6.6vw);
  min-width: 0;
  aspect-ratio: 1;
  margin: 0;
  border-radius: 50%;
  background: #46324a;
  font-size: 0.8rem;
  line-height: 1;
}

.progress .heard { color: var(--ink); font-size: 1rem; font-weight: bold }
.progress .wise { background: var(--gold) }
.progress .dither { background: #cbbfce }
.progress .blunder { background: #ff8d8d }

.tools { display: flex; justify-content: end; gap: 0.4rem }
.tools button { border: 0; background: #46324a; color: var(--cream) }

@media (max-width: 760px) and (orientation: portrait) {
  .top-bar { grid-template-columns: 1fr auto }
  .progress { grid-area: 2 / 1 / 3 / 3 }
}

@media (max-width: 760px) and (orientation: landscape) {
  .top-bar { column-gap: 0.5rem; padding-inline: 0.5rem }
  h1 { font-size: 1.1rem }
  .progress { gap: 0.2rem }
  .progress li { width: min(1.65rem, 3.8vw) }
}
