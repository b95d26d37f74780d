@import "stet/look";
@palette { color: #ffb81f; gray: warm }

html, body { margin: 0; height: 100%; overflow: hidden; background: #1b120c; }
main { display: grid; grid-template: minmax(0, 1fr) auto / minmax(0, 1fr); height: 100dvh; }

.worktable { position: relative; overflow: clip; }
canvas { position: absolute; inset: 0; width: 100%; height: 100%; touch-action: none; cursor: pointer; }
.bare { pointer-events: none; }
canvas:focus-visible { outline: 1px solid #8a7354; outline-offset: -1px; }

.ring {
  position: absolute; width: 1.5rem; height: 1.5rem; translate: -50% -50%; pointer-events: none;
  border: 2px solid #f6ead4; border-radius: 50%; box-shadow: 0 0 0 2px #1b120c, inset 0 0 0 2px #1b120c;
}

/* The buttons go in this box's corner, away from the balls of wool. */
.zoom-corner { position: absolute; inset: auto auto 0 0; width: 8.5rem; height: 3rem; pointer-events: none; }
.zoom-corner button { pointer-events: auto; }

.notice {
  position: absolute; inset: 1rem 1rem auto; width: fit-content; margin: 0 auto; padding: 0.5rem 1.25rem;
  border-radius: 2rem; background: #1b120ce6; color: #f6ead4; text-align: center;
  font: italic 1.05rem Georgia, serif; pointer-events: none;
}

/* The report's size doesn't depend on its words, so the canvas stays still as they change. */
.toolbar { display: flex; flex-wrap: wrap; align-items: center; justify-content: center; gap: 0.5rem 1rem; padding: 0.5rem 1.25rem; background: #1b120c; }
.report { display: grid; flex: 1 1 30rem; grid-template-columns: auto minmax(0, 1fr); align-items: center; column-gap: 1.5rem; min-width: 0; }
.report > * { margin: 0; min-height: 1lh; overflow: hidden; text-overflow: ellipsis; white-space: nowrap; }
.report h1 { grid-row: span 2; font: italic 1.4rem/1.4 Georgia, serif; color: #f6ead4; }
.tally { font-size: 0.85em; }
.toolbar .row { justify-content: center; }
.toolbar select { width: auto; }

@media (max-width: 36rem), (max-height: 30rem) {
  .toolbar { padding-inline: 0.5rem; }
  .report { flex-basis: 15rem; grid-template-columns: minmax(0, 1fr); text-align: center; }
  .report h1 { position: absolute; clip-path: inset(50%); }
  .toolbar svg, .zoom-corner { display: none; }
}
