.inscription { fill: var(--ink); font: bold 34px var(--font-heading); letter-spacing: 2px; text-anchor: middle }
.bronze { filter: grayscale(1) brightness(0.72) sepia(1) saturate(2.2) }
