.chalk { fill: var(--tone); stroke: var(--cream); stroke-width: 6; paint-order: stroke; stroke-linejoin: round }
.chalk text { font: italic bold 34px var(--font-sans); text-anchor: end; text-transform: uppercase }
.chalk.crossed { fill-opacity: 0.25; stroke-opacity: 0.25 }

.outlined { stroke-width: 2 }

.frame { fill: var(--tone) }
.placard text { fill: var(--ink); font: bold 26px var(--font-sans); text-anchor: middle }

.appeal rect { fill: var(--ink) }
.placard .appeal text { fill: var(--cream) }

.stamp rect { fill: var(--tone); stroke: var(--cream); stroke-width: 4 }
.stamp text { fill: white; font: bold 31px var(--font-sans); text-anchor: middle; text-transform: uppercase }

.cry {
  fill: var(--cream);
  stroke: var(--ink);
  stroke-width: 10;
  stroke-linejoin: round;
  paint-order: stroke;
  font: italic bold 58px var(--font-heading);
  text-anchor: middle;
  animation: cry 1.3s ease-out forwards;
}

.cry.wise { fill: var(--gold) }
.cry.blunder { fill: var(--alarm) }

@media (prefers-reduced-motion: no-preference) {
  .stamp { animation: stamp 160ms ease-in }
}

@keyframes stamp { from { transform: scale(2.6); opacity: 0 } }

/* The cry drifts forward as the street slides back, which keeps it clear of the mayor. */
@keyframes cry {
  70% { opacity: 1 }
  to { transform: translate(150px, -90px); opacity: 0 }
}
