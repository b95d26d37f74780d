@import "stet/look";
@palette { color: #ffb81f; gray: warm }

html, body { margin: 0; height: 100%; overflow: hidden; background: #1b120c; }
main { display: grid; grid-template: minmax(0, 1fr) auto / minmax(0, 1fr); height: 100dvh; }

.worktable { position: relative; overflow: clip; }
canvas { position: absolute; inset: 0; width: 100%; height: 100%; touch-action: none; cursor: pointer; }
.bare { pointer-events: none; }
canvas:focus-visible { outline: 1px solid #8a7354; outline-offset: -1px; }

.ring {
  position: absolute; width: 1.5rem; height: 1.5rem; translate: -50% -50%; pointer-events: none;
  border: 2px solid #f6ead4; border-radius: 50%; box-shadow: 0 0 0 2px #1b120c, inset 0 0 0 2px #1b120c;
}

.notice { margin: 0; color: #f6ead4; text-align: center; font-family: Georgia, serif; font-style: italic; }
.notice.refusal { color: #ffb81f; font-weight: bold; }

/* This one is only shown while there's no picture for it to hide. */
.worktable .notice {
  position: absolute; inset: 1rem 1rem auto; width: fit-content; margin: 0 auto; padding: 0.5rem 1.25rem;
  border-radius: 2rem; background: #1b120ce6; font-size: 1.05rem; pointer-events: none;
}

/* The bar's size doesn't depend on its words or on the tool, so the canvas stays still as they change. */
.toolbar {
  display: grid; grid-template: "report hints zooming" "row row row" / minmax(0, 1fr) minmax(0, 1fr) auto;
  align-items: center; gap: 0.5rem 1rem; padding: 0.5rem 1.25rem; background: #1b120c;
}
.report { grid-area: report; display: grid; grid-template-columns: auto minmax(0, 1fr); align-items: center; column-gap: 1.5rem; }
.report > * { margin: 0; min-height: 1lh; overflow: hidden; text-overflow: ellipsis; white-space: nowrap; }
.report h1 { grid-row: span 2; font: italic 1.4rem/1.4 Georgia, serif; color: #f6ead4; }
.tally { font-size: 0.85em; }
.hints { grid-area: hints; display: grid; place-content: center; height: 2lh; font-size: 0.95rem; line-height: 1.2; }
.zooming { grid-area: zooming; }
.zooming > * { position: static; }
.toolbar .row { grid-area: row; justify-content: center; }
.toolbar select { width: auto; }
.choices { --direction-ems: 8.75; --wool-ems: 6.8; display: flex; gap: 0.5rem; min-width: 0; }
.choices .direction { width: calc(var(--direction-ems) * 1em); }
.choices .wool { width: calc(var(--wool-ems) * 1em); }
/* The three shrink to fit a phone, whose two gaps and two margins take 2rem. */
.choices > button {
  min-width: 0; white-space: nowrap;
  font-size: min(1em, (100vw - 2rem) / (var(--direction-ems) + 2 * var(--wool-ems)));
}
.slant, .swatch { display: inline-block; flex: none; width: 1.1em; height: 1.1em; vertical-align: -0.2em; }
.slant { stroke: currentColor; stroke-width: 8; stroke-linecap: round; }
.swatch { border-radius: 50%; box-shadow: 0 0 0 1px #f6ead466; }

@media (max-width: 66rem) and (min-height: 30.01rem), (max-width: 36rem) {
  .toolbar { grid-template: "hints hints" "report zooming" "row row" / minmax(0, 1fr) auto; row-gap: 0.25rem; }
  .hints { height: 1lh; }
}

/* Here the buttons keep to one row only without their icons. */
@media (min-width: 66.01rem) and (max-width: 74rem) {
  .toolbar .row svg:not(.slant) { display: none; }
}

@media (max-width: 44rem) {
  .hints { height: 2lh; }
}

@media (max-width: 36rem), (max-height: 30rem) {
  .toolbar { padding-inline: 0.5rem; }
  .report { grid-template-columns: minmax(0, 1fr); font-size: 0.875rem; }
  .report h1 { position: absolute; clip-path: inset(50%); }
  .hints { font-size: 0.85rem; }
  .toolbar .row svg:not(.slant) { display: none; }
}

/* A phone's last row has the pace and three buttons, and another row would shrink the cloth. So
   their padding narrows with the window. Taking off 0.78rem is what lets the six share a row on a
   touch screen of 341 pixels or more, and it still leaves each side 3.5 pixels at 320. */
@media (max-width: 28rem) {
  .toolbar .row > button, .toolbar [aria-label="Pace"] > button { padding-inline: calc(5vw - 0.78rem); }
}
