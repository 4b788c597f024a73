@import "stet/look";
@import "./daylight.css";
@import "./street_layouts.css";

@palette { color: #c42f3f; gray: warm }

:root {
  --ink: #2b1b2e;
  --cream: #fff6e0;
  --gold: #f6b93b;
  --radius: 12px;
  --font-size: 1rem;
  --font-heading: Georgia, "Liberation Serif", "Times New Roman", serif;
  --font-sans: "Trebuchet MS", "Liberation Sans", system-ui, sans-serif;
}

/* Each answer has one color, wherever it shows. */
.approved { --tone: #12805f }
.rejected { --tone: #c92f43 }
.undecided { --tone: #5a55c4 }
.impartial { --tone: #7b6f6b }

.tag { padding: 0.1em 0.55em; border-radius: 5px; background: var(--tone); color: white; white-space: nowrap }

body { background: var(--ink) }

main {
  display: flex;
  flex-direction: column;
  height: 100dvh;
  color: var(--ink);
  background: var(--ink);
  outline: none;
}

/* A browser may print no backgrounds, and a paper runs on over as many sheets as it takes. */
@media print {
  .tag { border: 1.5px solid; background: none; color: var(--tone) }
  :is(html, body, main):has(.paper) { background: none }
  main:has(.paper):not(:has(dialog)) { display: block; height: auto }
}

.lobby { position: relative; display: flex; flex: 1; flex-direction: column; min-height: 0 }
.stage { position: relative; flex: 1; overflow: hidden; container-type: size; user-select: none }

/* The street is only drawn so wide and so tall. */
.scene {
  position: absolute;
  inset: 0;
  width: min(100%, 300cqh);
  height: min(100%, 250cqw);
  margin: auto;
  text-rendering: geometricPrecision;
}

kbd { padding: 0 0.35em; border: 2px solid var(--ink); border-bottom-width: 4px; border-radius: 0.3em; background: white; color: var(--ink); font: inherit; font-weight: bold }

.prompt {
  position: absolute;
  top: 48%;
  left: 52%;
  margin: 0;
  padding: 0.7em 1em;
  border: 3px solid var(--ink);
  border-radius: var(--radius);
  background: var(--gold);
  font: bold clamp(0.85 * var(--unit), 2.4vw, 1.7 * var(--unit)) var(--font-sans);
  text-align: center;
}

/* This one stays above the road, where it can't hide a goose or a line. */
.prompt.go-on { inset: auto auto 39% 52%; max-width: min(46%, 13em); padding: 0.3em 0.5em; line-height: 1.15 }

.prompt small { display: block; margin-top: 0.3em; color: inherit; font-size: 0.8em; font-weight: normal }

dialog { border: 3px solid var(--ink); background: var(--cream); color: var(--ink) }
dialog h2 { font: italic bold 1.5rem var(--font-heading) }

@media (max-height: 480px) {
  dialog { padding-block: 0.75rem; font-size: 0.85rem }
}

/* These are shared by all of the drawings. */
.inked { stroke: var(--ink); stroke-width: 3; stroke-linecap: round; stroke-linejoin: round }
.shadow { fill: rgb(43 27 46 / 0.25); stroke: none }
.honk { fill: white; stroke: var(--ink); stroke-width: 7; stroke-linejoin: round; paint-order: stroke; font: italic bold 28px var(--font-sans) }
.limb { fill: none; stroke-width: 8; stroke-linecap: round; stroke-linejoin: round }
.features { fill: var(--ink); stroke: var(--ink); stroke-width: 2.4; stroke-linecap: round; stroke-linejoin: round }

@media (prefers-reduced-motion: no-preference) {
  .hopping { animation: hop 280ms ease-out infinite alternate }
  .waiting .hopping { animation-play-state: paused }
}

@keyframes hop { to { transform: translateY(-9px) } }
