.prompt {
  position: absolute;
  top: 48%;
  left: 52%;
  margin: 0;
  padding: 0.7em 1em;
  border: 3px solid var(--ink);
  border-radius: var(--radius);
  background: var(--gold);
  font: bold clamp(0.85 * var(--unit), 2.4vw, 1.7 * var(--unit)) var(--font-sans);
  text-align: center;
}

/* This one stays above the road, where it can't hide a goose or a line. */
.prompt.go-on { inset: auto auto 39% 52%; max-width: min(46%, 13em); padding: 0.3em 0.5em; line-height: 1.15 }

.prompt small { display: block; margin-top: 0.3em; color: inherit; font-size: 0.8em; font-weight: normal }
