.book { display: flex; flex-direction: column; width: min(40rem, 96vw); max-width: none; padding: clamp(0.75rem, 3vw, 1.5rem); font-size: clamp(0.8rem, 3.6vw, 1rem); text-align: left }

header { display: flex; align-items: center; justify-content: space-between; gap: 0.5rem }
h2 { margin: 0 }

.standing { display: grid; gap: 0.3em; font: 1em / 1.2 var(--font-heading) }

.statutes { min-height: 0; font-family: var(--font-heading) }
.statutes :global(:is(th, td)) { padding-inline: 0.5em; font-size: inherit; white-space: normal }

/* On a phone, the mark goes under the answer. */
.verdict { display: flex; flex-wrap: wrap; align-items: baseline; gap: 0.1em 0.6em; font: bold 0.9em var(--font-sans); white-space: nowrap }

/* On a phone that's held sideways, the sum has to leave room for the entries. */
@media (max-height: 480px) and (min-width: 440px) {
  .book { gap: 0.4rem; font-size: 0.8rem }
  .book > :global(*) { margin-block: 0 }
  .statutes :global(:is(th, td)) { height: auto; padding-block: 0.3em }
  .verdict { flex-wrap: nowrap }
  .standing { grid-template-columns: 3fr 2fr; align-items: end; gap: 1.5em }
}
