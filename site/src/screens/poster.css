.poster {
  position: absolute;
  top: 50%;
  left: 72%;
  translate: -50% -50%;
  display: grid;
  gap: 1.1em;
  width: min(33em, 53%);
  max-height: 97%;
  padding: 1.8em;
  overflow: auto;
  border: 3px solid var(--ink);
  border-radius: 1em;
  background: var(--cream);
  box-shadow: inset 0 0 0 0.4em var(--cream), inset 0 0 0 0.55em #d63a49, 0 0.6em 0 rgb(from var(--ink) r g b / 0.3);
  font-size: clamp(0.7rem, min(1.3vw, 2.4vh), 1.5rem);
  line-height: 1.35;
  text-align: center;
}

p, ul, h1 { margin: 0 }

.presents { margin-bottom: 0.6em; font: bold 0.8em var(--font-heading); letter-spacing: 0.14em; text-transform: uppercase }
h1 { font: bold 2.7em / 1 var(--font-heading) }
h1 span { display: block; rotate: -2deg; color: var(--red); font-size: 1.55em; font-style: italic; text-shadow: 0.04em 0.04em 0 var(--gold) }
.pitch { font: 1.2em / 1.35 var(--font-heading); text-wrap: balance }

.lessons { display: grid; justify-content: center; gap: 0.5em; padding: 0; text-align: left }
.lessons li { display: grid; grid-template-columns: 4.6em 1fr; align-items: center; gap: 0.7em; margin: 0 }
.lessons .tag { text-align: center }

.office { display: flex; flex-wrap: wrap; justify-content: center; gap: 0.4em 0.5em }
.office > :global(button) { height: auto; min-height: 2.4em; padding: 0.3em 0.8em; border: 2px solid var(--ink); border-radius: 0.7em; font-size: inherit; font-weight: bold }
.office .primary { flex: 1; font: bold 1.2em var(--font-heading) }
.office p { flex-basis: 100%; font-size: 0.85em }

.days { display: grid; grid-template-columns: repeat(3, 1fr); gap: 0.7em }

.ticket {
  display: flex;
  flex-direction: column;
  align-items: center;
  justify-content: start;
  gap: 0.25em;
  padding: 0.8em 0.4em;
  border: 2px solid var(--ink);
  border-radius: 0.7em;
  box-shadow: 0 4px 0 var(--ink);
  color: var(--ink);
  font-size: inherit;
  text-align: center;
  white-space: normal;
  cursor: pointer;
}

.ticket:hover { translate: 0 -2px; box-shadow: 0 6px 0 var(--ink) }
.ticket.market { background: linear-gradient(#8fd0f2, var(--morning-sky)) }
.ticket.goose_fair { background: linear-gradient(#f0a5a8, var(--sunset-sky)) }
.ticket.lanterns { background: linear-gradient(#201a4d, var(--night-sky)); color: var(--cream) }
.ticket strong { font: bold 1.15em / 1.1 var(--font-heading) }
.weekday { font-size: 0.75em; letter-spacing: 0.1em; text-transform: uppercase }
.teaser { flex: 1; font-size: 0.85em }
.best { margin-top: 0.3em; padding: 0.2em 0.8em; border: 2px solid var(--ink); border-radius: 1em; background: var(--gold); color: var(--ink); font-weight: bold; white-space: nowrap }

@media (max-height: 480px) {
  .poster { gap: 0.6em; width: 53%; padding: 1.2em }
  h1 { font-size: 1.8em }
}

@media (orientation: portrait) {
  .poster { position: static; translate: none; gap: 0.8em; width: auto; padding: 1.4em; font-size: clamp(0.8rem, 2.2vw, 1.1rem) }
  h1 { font-size: 2.1em }
}

@media (max-height: 480px), (orientation: portrait) and (max-height: 700px) {
  .office { flex-wrap: nowrap; column-gap: 0.3em }
  .office > :global(button) { padding-inline: 0.4em; font-size: 0.9em }
  .office .primary { min-width: 0; font-size: 1em; line-height: 1; white-space: normal }
  .office p { display: none }
}

@media (orientation: portrait) and (max-height: 600px) {
  .poster { font-size: 0.72rem }
}
