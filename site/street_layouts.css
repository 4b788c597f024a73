/* Every layout of the street's screen. top_bar.css and dashboard.css style its two strips for a wide
   window, and this sheet says what other windows change. Those sheets come later, so each selector
   here names its strip to outweigh them.

   The screen can't scroll, so it's measured in --unit. That's a rem, except that it grows past 16px
   only as far as the window has room. Each layout says what room it needs, in pixels:

   --narrowest is the least width that it's meant for, where it has room for just 16px. That's one
     more than the width at which the next layout takes over, or for the last two a small phone's.
   --strips is the height of its two strips together at 16px with a touch screen, rounded up. They
     may grow until they take half of the window. Growing by half, from 16px to 24px, they then leave
     the street three quarters of the height that it had.

   test/large_fonts.py checks both against the page. */
:root {
  --strips: 200;
  --room: min(100vw / var(--narrowest), 100svh / (2 * var(--strips)));
  --unit: min(1rem, 16 * max(1px, var(--room)));
}

/* Wide. The note has room for only one line of advice. */
@media (width > 1200px) {
  :root { --narrowest: 1201 }
  .dashboard .advice { font-size: 0.85em }
}

/* Medium, which the two phones' layouts start from. */
@media (width <= 1200px) {
  :root { --narrowest: 761 }
  footer.dashboard { --text-size: 0.8em; grid-template-columns: 1fr 2fr 13em; column-gap: 0.75em }
  .dashboard .plea { font-size: 1.4em }
}

/* Low, at any width. */
@media (height <= 480px) {
  footer.dashboard { padding-block: 0.35em 0.5em; line-height: 1.25 }
  .dashboard .note { height: 5.2em; padding-block: 0.3em }
}

@media (width <= 760px) {
  /* An upright phone. */
  @media (orientation: portrait) {
    :root { --narrowest: 320; --strips: 410 }
    header.top-bar { grid-template-columns: 1fr auto }
    .top-bar .progress { grid-area: 2 / 1 / 3 / 3 }

    footer.dashboard { --text-size: 0.85em; grid-template-columns: minmax(0, 1fr) }
    .dashboard .plea { font-size: min(1.4em, 4.8vw) }
    .dashboard .feet { height: 6.5em }

    /* The band's gauge shares the first row, so that it takes no height from the street. */
    .dashboard .gauges { grid-template-columns: 9.86em minmax(0, 1fr); row-gap: 0.4em }
    .dashboard .gauge { grid-column: 1 / 3 }
    .dashboard .band-gauge { grid-area: 1 / 2; grid-template-columns: auto 1fr 2.6em }
  }

  /* A phone that's held sideways. */
  @media (orientation: landscape) {
    :root { --narrowest: 568 }
    header.top-bar { column-gap: 0.5em; padding-inline: 0.5em }
    .top-bar h1 { font-size: 1.1em }
    .top-bar .progress { gap: 0.2em }
    .top-bar .progress li { --widest: 3.8vw }

    footer.dashboard { --text-size: 0.75em; grid-template-columns: 8.5em minmax(0, 2fr) minmax(0, 1fr); column-gap: 0.5em; padding-inline: 0.5em; line-height: 1.25 }
    .dashboard .note { --inset: calc(0.5 * var(--unit)); height: 5.7em; padding-block: 0.3em }
    .dashboard .plea { font-size: 1.15em; white-space: normal }

    /* The arrows are enough for a sidestep. */
    .dashboard .foot { white-space: normal }
    .dashboard .foot:is(.up, .down) { gap: 0; font-size: 0 }
    .dashboard .foot svg { width: var(--unit); height: var(--unit) }

    /* Below its narrowest, the note needs another line. */
    @media (width < 568px) {
      .dashboard .note { height: 6.4em }
    }
  }
}
