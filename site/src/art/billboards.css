.timber { fill: #8a5a34; stroke: var(--ink); stroke-width: 2 }
.caption { fill: var(--ink); font: italic bold 21px var(--font-heading); text-anchor: middle }
