.dashboard {
  display: grid;
  grid-template-columns: minmax(10rem, 20rem) 36rem minmax(13rem, 18rem);
  justify-content: center;
  gap: 0.6rem 1.5rem;
  padding: 0.75rem 1rem;
  color: var(--cream);
  user-select: none;
  -webkit-user-select: none;
}

p { margin: 0 }

.gauges { display: grid; align-content: center; gap: 0.2rem; white-space: nowrap }
.gauge { display: grid; grid-template-columns: 2.9em 1fr 2.6em; align-items: center; gap: 0.4rem }
.track { position: relative; height: 1.3em; overflow: hidden; border-radius: 6px; background: #46324a }
.level, .still-zone { position: absolute; inset: 0 auto 0 0 }
.level { background: oklch(from var(--tone) 0.7 0.17 h) }
.still-zone { border-right: 2px dashed var(--cream); background: rgb(90 85 196 / 0.45) }
.reading, .gap { text-align: right; font-variant-numeric: tabular-nums }
.band-gauge .level { background: var(--gold) }
.band-gauge.shoving .level { background: #ff8d8d }

.note { position: relative; height: 6.3rem; padding: 0.55rem 1rem; border-radius: var(--radius); background: var(--cream); color: var(--ink) }
.distance { position: absolute; right: 1rem; font-weight: bold }
.asker { padding-right: 2.6em; color: #6d5a62; font-size: 0.9em }
.plea { margin-bottom: 0.2rem; font: bold 1.65em / 1.25 var(--font-heading); white-space: nowrap }

.feet { display: grid; grid-template: 1fr 1fr / 1fr 1fr; gap: 0.5rem }

.foot {
  height: auto;
  min-height: 0;
  padding: 0 0.4rem;
  border: 0;
  background: #5a4260;
  box-shadow: 0 4px 0 #170d19;
  color: var(--cream);
  font-weight: bold;
  touch-action: none;
  transition: none;
}

.foot.walk { grid-area: 1 / 2 / 3; flex-direction: column; background: var(--gold); color: var(--ink) }
.foot.held { translate: 0 4px; box-shadow: none; background: var(--cream); color: var(--ink) }

/* At this size, the note has room for only one line of advice. */
@media (width > 1200px) {
  .advice { font-size: 0.85em }
}

@media (max-width: 1200px) {
  .dashboard { grid-template-columns: 1fr 2fr 13rem; column-gap: 0.75rem; font-size: 0.8rem }
  .plea { font-size: 1.4em }
}

@media (max-height: 480px) {
  .dashboard { padding-block: 0.35rem 0.5rem; line-height: 1.25 }
  .note { height: 5.2rem; padding-block: 0.3rem }
}

@media (max-width: 760px) and (orientation: portrait) {
  .dashboard { grid-template-columns: minmax(0, 1fr); font-size: 0.85rem }
  .plea { font-size: min(1.4em, 4.8vw) }
  .feet { height: 6.5rem }

  /* The band's gauge shares the first row, so that it takes no height from the street. */
  .gauges { grid-template-columns: 11.6em minmax(0, 1fr); row-gap: 0.4rem }
  .gauge { grid-column: 1 / 3 }
  .band-gauge { grid-area: 1 / 2; grid-template-columns: auto 1fr 2.6em }
}

@media (max-width: 760px) and (orientation: landscape) {
  .dashboard { grid-template-columns: 8.5rem minmax(0, 2fr) minmax(0, 1fr); column-gap: 0.5rem; padding-inline: 0.5rem; font-size: 0.75rem; line-height: 1.25 }
  .note { height: 5.7rem; padding: 0.3rem 0.5rem }
  .distance { right: 0.5rem }
  .plea { font-size: 1.15em; white-space: normal }

  /* The arrows are enough for a sidestep. */
  .foot { white-space: normal }
  .foot.up, .foot.down { gap: 0; font-size: 0 }
  .foot :global(svg) { width: 1rem; height: 1rem }
}

@media (max-width: 567px) and (orientation: landscape) {
  .note { height: 6.4rem }
}
