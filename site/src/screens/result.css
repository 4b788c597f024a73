.result { display: flex; flex: 1; min-height: 0; outline: none }

.declaration {
  display: grid;
  align-content: safe center;
  gap: 0.9em;
  width: min(26em, 50%);
  padding: 1.2em 1.6em;
  overflow: auto;
  background: var(--cream);
  font: clamp(0.8rem, min(1.6vw, 3.4vh), 1.25rem) / 1.3 var(--font-heading);
  text-align: center;
}

h1, p { margin: 0 }
h1 { color: var(--red); font: italic bold 2.3em / 1 var(--font-heading) }

.choices { display: flex; flex-wrap: wrap; justify-content: center; gap: 0.5rem; font-family: var(--font-sans) }

@media (orientation: portrait) {
  .result { flex-direction: column }
  .declaration { width: auto; font-size: clamp(0.8rem, 2vh, 1.25rem) }
}
