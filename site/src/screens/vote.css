p, dl, dd { margin: 0 }

.sum { display: grid; gap: 0.3em }
.sum div { display: flex; align-items: baseline; justify-content: space-between; gap: 1em }
dt, dd { color: inherit; font: inherit; text-align: left }
.vote { padding-top: 0.2em; border-top: 4px double var(--ink); font-size: 1.6em; font-weight: bold }

.small-print { color: var(--faded-ink); font-size: 0.85em; font-style: italic }
