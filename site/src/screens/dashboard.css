/* An em is --unit here, which street_layouts.css sets. A length names --unit only where the text has
   a size of its own, and never uses rem. */
.dashboard {
  --text-size: 1em;
  display: grid;
  grid-template-columns: minmax(10em, 20em) 36em minmax(13em, 18em);
  justify-content: center;
  gap: 0.6em 1.5em;
  padding: 0.75em 1em;
  color: var(--cream);
  font-size: var(--unit);
  user-select: none;
  -webkit-user-select: none;
}

p { margin: 0 }

/* A narrower layout makes the words smaller, but not the boxes that they're in. */
.gauges > *, .note > *, .foot { font-size: var(--text-size) }

.gauges { display: grid; align-content: center; gap: 0.2em; white-space: nowrap }
.gauge { display: grid; grid-template-columns: 2.9em 1fr 2.6em; align-items: center; gap: calc(0.4 * var(--unit)) }
.track { position: relative; height: 1.3em; overflow: hidden; border-radius: 6px; background: var(--plum) }
.level, .still-zone { position: absolute; inset: 0 auto 0 0 }
.level { background: oklch(from var(--tone) 0.7 0.17 h) }
.still-zone { border-right: 2px dashed var(--cream); background: rgb(from var(--violet) r g b / 0.45) }
.reading, .gap { text-align: right; font-variant-numeric: tabular-nums }
.band-gauge .level { background: var(--gold) }
.band-gauge.shoving .level { background: var(--alarm) }

/* A high-contrast theme replaces every color but its own. The mark's outline shows it on a level. */
@media (forced-colors: active) {
  .track, .foot { outline: 1px solid CanvasText }
  .level, .band-gauge .level, .band-gauge.shoving .level { background: Highlight }
  .still-zone { border-right-style: solid; outline: 2px solid Canvas; background: none }
}

.note { --inset: var(--unit); position: relative; height: 6.3em; padding: 0.55em var(--inset); border-radius: var(--radius); background: var(--cream); color: var(--ink) }
.distance { position: absolute; right: var(--inset); font-weight: bold }
.asker { padding-right: 2.6em; color: #6d5a62; font-size: 0.9em }
.plea { margin-bottom: calc(0.2 * var(--unit)); font: bold 1.65em / 1.25 var(--font-heading); white-space: nowrap }

.feet { display: grid; grid-template: 1fr 1fr / 1fr 1fr; gap: 0.5em }

.foot {
  height: auto;
  min-height: 0;
  padding: 0 calc(0.4 * var(--unit));
  border: 0;
  background: #5a4260;
  box-shadow: 0 4px 0 #170d19;
  color: var(--cream);
  font-weight: bold;
  touch-action: none;
  transition: none;
}

.foot.walk { grid-area: 1 / 2 / 3; flex-direction: column; background: var(--gold); color: var(--ink) }
.foot.held { translate: 0 4px; box-shadow: none; background: var(--cream); color: var(--ink) }
