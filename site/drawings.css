/* What the drawings share. A .stage is the box that holds a .scene, on the street or the result. */
.stage { position: relative; flex: 1; overflow: hidden; container-type: size; user-select: none }

/* The street is only drawn so wide and so tall. */
.scene {
  position: absolute;
  inset: 0;
  width: min(100%, 300cqh);
  height: min(100%, 250cqw);
  margin: auto;
  text-rendering: geometricPrecision;
}

.inked { stroke: var(--ink); stroke-width: 3; stroke-linecap: round; stroke-linejoin: round }
.shadow { fill: rgb(from var(--ink) r g b / 0.25); stroke: none }
.honk { fill: white; stroke: var(--ink); stroke-width: 7; stroke-linejoin: round; paint-order: stroke; font: italic bold 28px var(--font-sans) }
.limb { fill: none; stroke-width: 8; stroke-linecap: round; stroke-linejoin: round }
.features { fill: var(--ink); stroke: var(--ink); stroke-width: 2.4; stroke-linecap: round; stroke-linejoin: round }

@media (prefers-reduced-motion: no-preference) {
  .hopping { animation: hop 280ms ease-out infinite alternate }
  .waiting .hopping { animation-play-state: paused }
}

@keyframes hop { to { transform: translateY(-9px) } }
