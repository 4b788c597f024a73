@import "stet/look";
@import "./daylight.css";

@palette { color: #c42f3f; gray: warm }

:root {
  --ink: #2b1b2e;
  --cream: #fff6e0;
  --gold: #f6b93b;
  --radius: 12px;
  --font-size: 1rem;
  --font-heading: Georgia, "Liberation Serif", "Times New Roman", serif;
  --font-sans: "Trebuchet MS", "Liberation Sans", system-ui, sans-serif;
}

/* Each answer has one color, wherever it shows. */
.approved { --tone: #12805f }
.rejected { --tone: #c92f43 }
.undecided { --tone: #5a55c4 }

.tag { padding: 0.1em 0.55em; border-radius: 5px; background: var(--tone); color: white; white-space: nowrap }

body { background: var(--ink) }

main {
  display: flex;
  flex-direction: column;
  height: 100dvh;
  color: var(--ink);
  background: var(--ink);
  outline: none;
}

.stage { position: relative; flex: 1; overflow: hidden; user-select: none }
.scene { position: absolute; inset: 0; width: 100%; height: 100%; text-rendering: geometricPrecision }

/* These are shared by all of the drawings. */
.inked { stroke: var(--ink); stroke-width: 3; stroke-linecap: round; stroke-linejoin: round }
.shadow { fill: rgb(43 27 46 / 0.25); stroke: none }
.honk { fill: white; stroke: var(--ink); stroke-width: 7; stroke-linejoin: round; paint-order: stroke; font: italic bold 28px var(--font-sans) }
.limb { fill: none; stroke-width: 8; stroke-linecap: round; stroke-linejoin: round }
.features { fill: var(--ink); stroke: var(--ink); stroke-width: 2.4; stroke-linecap: round; stroke-linejoin: round }

@media (prefers-reduced-motion: no-preference) {
  .hopping { animation: hop 280ms ease-out infinite alternate }
}

@keyframes hop { to { transform: translateY(-9px) } }
