.result { display: flex; flex: 1; min-height: 0; outline: none }

.declaration {
  display: grid;
  align-content: safe center;
  gap: 0.9em;
  width: min(26em, 50%);
  padding: 1.2em 1.6em;
  overflow: auto;
  background: var(--cream);
  font: clamp(0.8rem, min(1.6vw, 3.4vh), 1.25rem) / 1.3 var(--font-heading);
  text-align: center;
}

h1, p, dl, dd { margin: 0 }
h1 { color: #c92f43; font: italic bold 2.3em / 1 var(--font-heading) }

.sum { display: grid; gap: 0.3em }
.sum div { display: flex; align-items: baseline; justify-content: space-between; gap: 1em }
dt, dd { color: inherit; font: inherit; text-align: left }
.vote { padding-top: 0.2em; border-top: 4px double var(--ink); font-size: 1.6em; font-weight: bold }

.small-print { color: #655a50; font-size: 0.85em; font-style: italic }
.choices { display: flex; flex-wrap: wrap; justify-content: center; gap: 0.5rem; font-family: var(--font-sans) }

@media (orientation: portrait) {
  .result { flex-direction: column }
  .declaration { width: auto; font-size: clamp(0.8rem, 2vh, 1.25rem) }
}
