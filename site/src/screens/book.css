.book { display: flex; flex-direction: column; width: min(40rem, 96vw); max-width: none; padding: clamp(0.75rem, 3vw, 1.5rem); font-size: clamp(0.8rem, 3.6vw, 1rem); text-align: left }

header { display: flex; align-items: center; justify-content: space-between; gap: 0.5rem }
h2 { margin: 0 }

.statutes { min-height: 0; font-family: var(--font-heading) }
.statutes :global(:is(th, td)) { padding-inline: 0.5em; font-size: inherit; white-space: normal }

/* On a phone, the mark goes under the answer. */
.verdict { display: flex; flex-wrap: wrap; align-items: baseline; gap: 0.1em 0.6em; font: bold 0.9em var(--font-sans); white-space: nowrap }
