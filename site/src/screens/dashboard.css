/* Lengths here are in --unit or em, and never in rem. See street_unit.css. */
.dashboard {
  display: grid;
  grid-template-columns: minmax(10em, 20em) 36em minmax(13em, 18em);
  justify-content: center;
  gap: calc(0.6 * var(--unit)) calc(1.5 * var(--unit));
  padding: calc(0.75 * var(--unit)) var(--unit);
  color: var(--cream);
  font-size: var(--unit);
  user-select: none;
  -webkit-user-select: none;
}

p { margin: 0 }

.gauges { display: grid; align-content: center; gap: calc(0.2 * var(--unit)); white-space: nowrap }
.gauge { display: grid; grid-template-columns: 2.9em 1fr 2.6em; align-items: center; gap: calc(0.4 * var(--unit)) }
.track { position: relative; height: 1.3em; overflow: hidden; border-radius: 6px; background: #46324a }
.level, .still-zone { position: absolute; inset: 0 auto 0 0 }
.level { background: oklch(from var(--tone) 0.7 0.17 h) }
.still-zone { border-right: 2px dashed var(--cream); background: rgb(90 85 196 / 0.45) }
.reading, .gap { text-align: right; font-variant-numeric: tabular-nums }
.band-gauge .level { background: var(--gold) }
.band-gauge.shoving .level { background: #ff8d8d }

/* A high-contrast theme replaces every color but its own. The mark's outline shows it on a level. */
@media (forced-colors: active) {
  .track, .foot { outline: 1px solid CanvasText }
  .level, .band-gauge .level, .band-gauge.shoving .level { background: Highlight }
  .still-zone { border-right-style: solid; outline: 2px solid Canvas; background: none }
}

.note { position: relative; height: calc(6.3 * var(--unit)); padding: calc(0.55 * var(--unit)) var(--unit); border-radius: var(--radius); background: var(--cream); color: var(--ink) }
.distance { position: absolute; right: var(--unit); font-weight: bold }
.asker { padding-right: 2.6em; color: #6d5a62; font-size: 0.9em }
.plea { margin-bottom: calc(0.2 * var(--unit)); font: bold 1.65em / 1.25 var(--font-heading); white-space: nowrap }

.feet { display: grid; grid-template: 1fr 1fr / 1fr 1fr; gap: calc(0.5 * var(--unit)) }

.foot {
  height: auto;
  min-height: 0;
  padding: 0 calc(0.4 * var(--unit));
  border: 0;
  background: #5a4260;
  box-shadow: 0 4px 0 #170d19;
  color: var(--cream);
  font-weight: bold;
  touch-action: none;
  transition: none;
}

.foot.walk { grid-area: 1 / 2 / 3; flex-direction: column; background: var(--gold); color: var(--ink) }
.foot.held { translate: 0 4px; box-shadow: none; background: var(--cream); color: var(--ink) }

/* At this size, the note has room for only one line of advice. */
@media (width > 1200px) {
  .advice { font-size: 0.85em }
}

@media (max-width: 1200px) {
  .dashboard { grid-template-columns: 1fr 2fr calc(13 * var(--unit)); column-gap: calc(0.75 * var(--unit)); font-size: calc(0.8 * var(--unit)) }
  .plea { font-size: 1.4em }
}

@media (max-height: 480px) {
  .dashboard { padding-block: calc(0.35 * var(--unit)) calc(0.5 * var(--unit)); line-height: 1.25 }
  .note { height: calc(5.2 * var(--unit)); padding-block: calc(0.3 * var(--unit)) }
}

@media (max-width: 760px) and (orientation: portrait) {
  .dashboard { grid-template-columns: minmax(0, 1fr); font-size: calc(0.85 * var(--unit)) }
  .plea { font-size: min(1.4em, 4.8vw) }
  .feet { height: calc(6.5 * var(--unit)) }

  /* The band's gauge shares the first row, so that it takes no height from the street. */
  .gauges { grid-template-columns: 11.6em minmax(0, 1fr); row-gap: calc(0.4 * var(--unit)) }
  .gauge { grid-column: 1 / 3 }
  .band-gauge { grid-area: 1 / 2; grid-template-columns: auto 1fr 2.6em }
}

@media (max-width: 760px) and (orientation: landscape) {
  .dashboard { grid-template-columns: calc(8.5 * var(--unit)) minmax(0, 2fr) minmax(0, 1fr); column-gap: calc(0.5 * var(--unit)); padding-inline: calc(0.5 * var(--unit)); font-size: calc(0.75 * var(--unit)); line-height: 1.25 }
  .note { height: calc(5.7 * var(--unit)); padding: calc(0.3 * var(--unit)) calc(0.5 * var(--unit)) }
  .distance { right: calc(0.5 * var(--unit)) }
  .plea { font-size: 1.15em; white-space: normal }

  /* The arrows are enough for a sidestep. */
  .foot { white-space: normal }
  .foot.up, .foot.down { gap: 0; font-size: 0 }
  .foot :global(svg) { width: var(--unit); height: var(--unit) }
}

@media (max-width: 567px) and (orientation: landscape) {
  .note { height: calc(6.4 * var(--unit)) }
}
