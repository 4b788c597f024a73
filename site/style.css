@import "stet/look";
@import "./daylight.css";
@import "./drawings.css";
@import "./street_layouts.css";

@palette { color: #c42f3f; gray: warm }

:root {
  --ink: #2b1b2e;
  --faded-ink: #655a50;
  --plum: #46324a;
  --cream: #fff6e0;
  --gold: #f6b93b;
  --red: #c92f43;
  --violet: #5a55c4;
  --alarm: #ff8d8d;
  --radius: 12px;
  --font-size: 1rem;
  --font-heading: Georgia, "Liberation Serif", "Times New Roman", serif;
  --font-sans: "Trebuchet MS", "Liberation Sans", system-ui, sans-serif;
}

/* Each answer has one color, wherever it shows. */
.approved { --tone: #12805f }
.rejected { --tone: var(--red) }
.undecided { --tone: var(--violet) }
.impartial { --tone: #7b6f6b }

.tag { padding: 0.1em 0.55em; border-radius: 5px; background: var(--tone); color: white; white-space: nowrap }

body { background: var(--ink) }

main {
  display: flex;
  flex-direction: column;
  height: 100dvh;
  color: var(--ink);
  background: var(--ink);
  outline: none;
}

.lobby { position: relative; display: flex; flex: 1; flex-direction: column; min-height: 0 }

kbd { padding: 0 0.35em; border: 2px solid var(--ink); border-bottom-width: 4px; border-radius: 0.3em; background: white; color: var(--ink); font: inherit; font-weight: bold }

dialog { border: 3px solid var(--ink); background: var(--cream); color: var(--ink) }
dialog h2 { font: italic bold 1.5rem var(--font-heading) }

@media (max-height: 480px) {
  dialog { padding-block: 0.75rem; font-size: 0.85rem }
}
