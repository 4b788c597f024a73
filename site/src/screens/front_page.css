.breakfast-table {
  --rule: 1px solid #8d8272;
  --check: rgb(from var(--red) r g b / 0.45);
  display: flex;
  flex: 1;
  flex-direction: column;
  gap: 1.25rem;
  padding-top: 1.25rem;
  overflow: hidden auto;
  outline: none;
  background:
    repeating-linear-gradient(0deg, var(--check) 0 2.5rem, transparent 0 5rem),
    repeating-linear-gradient(90deg, var(--check) 0 2.5rem, transparent 0 5rem),
    #f3e3cf;
}

.paper {
  width: min(68rem, 95%);
  margin: auto;
  padding: 1rem clamp(0.9rem, 2.5vw, 2rem) 1.25rem;
  background: #f8f1de;
  box-shadow: 0.3rem 0.3rem 0 #ddd3b9, 0 0.8rem 2.5rem rgb(from var(--ink) r g b / 0.6);
  font: 0.95rem / 1.3 var(--font-heading);
}

p, h1, h2, h3 { margin: 0 }
h1 { font: bold clamp(1.8rem, 7.5vw, 3.8rem) / 1.15 var(--font-heading); font-variant: small-caps; text-align: center }
h2 { margin: 0.45rem 0 0.35rem; font: bold 1.35rem / 1.1 var(--font-heading) }
h3, .dateline, .kicker { font: bold 0.75rem var(--font-heading); letter-spacing: 0.08em; text-transform: uppercase }

.dateline { display: flex; justify-content: space-between; gap: 1rem; padding: 0.3rem 0; border-top: var(--rule); border-bottom: 4px double var(--ink) }

/* The rules between the stories are their outlines, which are cut off at the edges of the page. */
.stories { display: flex; flex-wrap: wrap; gap: 1px; margin-inline: -1rem; clip-path: inset(0 1rem) }
.stories > * { flex: 1 1 18rem; padding: 0.85rem 1rem; outline: var(--rule) }

.kicker { display: flex; flex-wrap: wrap; align-items: center; gap: 0.3rem 0.6rem }
.appeal { margin-left: auto; padding: 0.1em 0.4em; border: 1.5px solid var(--ink) }
.appeal-result { font-weight: bold }
.evidence { color: var(--faded-ink); font-style: italic }

.stories > .lead { display: flex; flex: 5 1 44rem; align-items: center; gap: 1.25rem }
.lead h2 { font-size: clamp(1.6rem, 3.6vw, 2.4rem); line-height: 1.02; text-transform: uppercase }
.lead .evidence { margin-bottom: 0.4rem }
.lead svg { flex: none; width: 13.5rem; border: 2px solid var(--ink); background: radial-gradient(#999 30%, #ddd 34%) 0 0 / 5px 5px; filter: grayscale(1) sepia(0.35) contrast(1.1) }

.stories > .poll { display: grid; flex: 1 1 15rem; align-content: center; gap: 0.2rem; text-align: center }
.approval { font-size: 4.5rem; font-weight: bold; line-height: 1 }
.rating { color: #b57a08; font-size: 1.8rem; line-height: 1.1 }
.reputation { font-size: 1.2rem; font-style: italic }

.in-brief { display: grid; align-content: center; gap: 0.3rem; background: #eee4ca }

.court { border-top: 4px double var(--ink) }
.court > h2 { margin: 0; padding: 0.45rem 0; border-bottom: var(--rule); font-size: 1.7rem; font-variant: small-caps; text-align: center }

.next-steps { position: sticky; bottom: 0; display: flex; flex-wrap: wrap; justify-content: center; gap: 0.5rem; padding: 0.7rem; background: var(--ink) }

/* At least two fit in a row, however narrow the window is. */
.next-steps > :global(button) { flex: 0 1 min(10.5rem, 50% - 0.25rem); min-width: 0; padding-inline: 0.25rem; font-size: min(1rem, 4.4vw) }

@media (max-width: 620px) {
  .stories > .lead { flex-direction: column; gap: 0.75rem }
  .lead svg { width: 100%; height: 10rem }
  .dateline { font-size: 0.65rem; letter-spacing: 0 }
  .dateline span:last-child { display: none }
}

@media (prefers-reduced-motion: no-preference) {
  .paper { animation: hot-off-the-press 700ms ease-out }
}

@keyframes hot-off-the-press { from { transform: scale(0.05) rotate(-540deg) } }

/* These are all of the page's rules for printing. */
@media print {
  /* A browser may print no backgrounds. */
  :global(.tag) { border: 1.5px solid; background: none; color: var(--tone) }
  :global(:is(html, body, main):has(.paper)) { background: none }
  .breakfast-table { padding: 0; background: none }

  /* The paper runs on over as many sheets as it takes, unless the statute book is open. That opens
     inside .next-steps, and is printed in the paper's place. */
  :global(:is(main, .breakfast-table):has(.paper):not(:has(dialog))) { display: block; height: auto; overflow: visible }

  /* Taking the animation away would make it play again afterward. */
  .paper { width: auto; padding: 0; background: none; box-shadow: none; transform: none !important }

  .stories > * { break-inside: avoid }
  .court > h2 { break-after: avoid }

  .next-steps { display: contents; background: none }
  .next-steps > :global(button) { display: none }
}
