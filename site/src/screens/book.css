.book { display: flex; flex-direction: column; width: min(40rem, 96vw); max-width: none; padding: clamp(0.75rem, 3vw, 1.5rem); font-size: clamp(0.8rem, 3.6vw, 1rem); text-align: left }

header { display: flex; align-items: center; justify-content: space-between; gap: 0.5rem }
h2 { margin: 0 }

.statutes { min-height: 0; font-family: var(--font-heading) }
.statutes :global(:is(th, td)) { padding-inline: 0.5em; font-size: inherit; white-space: normal }
.tag { font-family: var(--font-sans); font-size: 0.9em }
