.drawing { fill: var(--ink); stroke-width: 2.5 }
text { stroke: none; font: bold 26px var(--font-sans); text-anchor: middle }
