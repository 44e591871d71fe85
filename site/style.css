/* The page is the yard, the gauges, and a dock with the controls and the strip. The window's size
   gives it one of these layouts.

   Layout    Width        Height      Controls               Strip    Start               Notices
   wide      over 800     over 480    one row                1 row    beside the title    at the foot
   compact   568 to 800   over 480    hint, tray, the rest   2 rows   beside the title    at the foot
   upright   under 568    any         hint, tray, the rest   2 rows   below the path      at the foot
   low       over 800     up to 480   one row                1 row    beside the title    over the gauges
   sideways  568 to 800   up to 480   one row, then hint     2 rows   beside the title    over the gauges

   Two more things depend on the browser's font as well. In a very wide window, the gauges and the
   notices move to the yard's corners. And as a row of controls narrows, it gives up its labels.

   Each section below has all the rules for its part, and a later query outranks an earlier one.
   `panels`, in src/picture/words.stet, keeps the comic words clear of the title, and of the gauges
   and the notices in their corners. If you move or enlarge one of those, change it there too. */

@import "stet/look";

@palette { color: #c8402f; gray: warm }

:root {
  --paper: #fbf3df;
  --ink: #2c2447;
  --font-heading: Georgia, "Iowan Old Style", "Liberation Serif", serif;
  --font-sans: var(--font-heading);
  --font-size: 16px;
  --radius: 12px;
}

/* ---- Sizes ---- */

/* Nearly everything is sized in rems. They grow with the browser's font, but only as far as leaves
   the window as many of them across and down as its layout needs.

   Across, that's the layout's least width at 16 pixels to the rem: 800 is 50, 568 is 35.5, and the
   narrowest phone's 320 is 20. Down, it's 15 for the yard, 2.4 for the gauges and 7 for the dock, or
   15 for a dock in rows, with 1.6 to spare. The lowest phone's 320 is 20. */
:root {
  --rems-across: 50;
  --rems-down: 26;
  --yard-height: minmax(15rem, 1fr);
  --title-inset: 1.1rem auto auto 1.5rem;
  --reading-size: 0.95rem;
  --dock-top: 0.6rem;
  --bars-across: 4;
  font-size: min(1rem, max(16px, min(100vw / var(--rems-across), 100svh / var(--rems-down))));
}

@media (max-width: 800px) {
  :root {
    --rems-across: 35.5;
    --rems-down: 34;
    --title-inset: 0.7rem auto auto 1rem;
    --reading-size: 0.85rem;
    --bars-across: 2;
  }
}

@media (max-width: 567px) {
  :root { --rems-across: 20 }
}

/* A phone on its side needs all of its height for the yard, but for the gauges and one row of
   controls. The rest of the dock is a scroll away. */
@media (max-height: 480px) {
  :root { --rems-down: 20; --yard-height: calc(100dvh - 6rem); --dock-top: 0.3rem }
}

/* ---- The yard and its title ---- */

body { background: var(--paper) }

main {
  display: grid;
  grid-template: var(--yard-height) auto auto / minmax(0, 1fr);
  height: 100dvh;
  color: var(--ink);
  background: var(--paper);
}

.stage { grid-area: 1 / 1; position: relative; isolation: isolate; overflow: hidden }
.stage canvas { position: absolute; inset: 0; width: 100%; height: 100% }
.stage header { position: absolute; inset: var(--title-inset); pointer-events: none }
#action { cursor: pointer; touch-action: manipulation; -webkit-tap-highlight-color: transparent }

/* In a small yard the crab walks over the title, so that the words can't hide its feet. */
#action, .start { z-index: 1 }

h1 { margin: 0; font: italic bold clamp(1.5rem, 2.7vw, 3.2rem) / 1 var(--font-heading) }
h1 small { display: block; font-size: 0.55em; color: var(--primary-text) }

.caption { max-width: 15em; margin: 0.5rem 0 0; font: italic clamp(0.95rem, 1.3vw, 1.5rem) / 1.3 var(--font-heading) }
h1, .caption { -webkit-text-stroke: 4px #fbf3dfcc; paint-order: stroke }

/* ---- Start ---- */

/* It's beside the title, where no thing reaches into the top 22% of the yard, and the caption ends
   before 16rem. */
.start {
  position: absolute;
  bottom: calc(78% + 4px);
  left: max(50%, 23.5rem);
  translate: -50% 0;
  height: min(2.8em, 22% - 8px);
  padding: 0 1.3em;
  border: 2px solid var(--ink);
  border-radius: 2em;
  box-shadow: 0 4px 0 var(--ink);
  font: italic bold clamp(1.1rem, 2vw, 1.5rem) / 1.2 var(--font-heading);
  white-space: nowrap;
}

/* Upright: the title leaves Start no room beside it, so it goes below the path. */
@media (max-width: 567px) {
  .stage { container-type: size; overflow: visible }
  .start { bottom: 0.5rem; left: 50%; height: 2.5rem }

  /* Only a tall yard has room there. Below any other it covers the gauges, which haven't moved yet. */
  @container (min-aspect-ratio: 4 / 5) {
    .start { inset: 100% 0.5rem auto; translate: none; border-radius: var(--radius) }
  }
}

/* ---- The gauges and the notices ---- */

.gauges {
  display: grid;
  grid-template-columns: 8fr 5fr 8fr 4fr 6fr 6fr;
  gap: 0.3rem 0.3rem;
  margin: 0;
  padding: 0.15rem max(1rem, 50% - 18rem);
  border-top: 2px solid var(--ink);
  background: #fffaeef0;
  line-height: 1.15;
  white-space: nowrap;
  pointer-events: none;
}

.gauges div { display: block }
.gauges dt { font-size: 0.8rem; font-style: italic; color: #6b5a55 }
.gauges dd { margin: 0; font-size: var(--reading-size); font-weight: bold }

/* A notice is one line high, so that it doesn't reach up to the Sweep that it asks for. */
.toasts, .uncopied { --toasts-inset: auto 0.5rem 0.25rem auto; width: max-content; max-width: calc(100vw - 1rem) }
.toast { padding-block: 0.25rem }
.toast ~ .toast { display: none }

.uncopied {
  position: fixed;
  inset: var(--toasts-inset);
  display: flex;
  align-items: center;
  gap: 0.3rem;
  padding: 0.1rem 0.2rem 0.1rem 0.7rem;
  border: 2px solid var(--ink);
  border-radius: var(--radius);
  background: white;
}

.uncopied label { display: flex; align-items: center; gap: 0.5rem; min-width: 0; white-space: nowrap }
.uncopied input { width: 14rem; min-width: 0; height: 1.9rem; min-height: 0 }

/* Low and sideways: the controls are at the foot of the window, so a notice lies over the gauges. */
@media (max-height: 480px) and (min-width: 568px) {
  .toasts, .uncopied { --toasts-inset: auto 0.5rem 3.5rem auto }
}

/* Only a wide yard has corners that the crab never reaches. Both panels grow with the font, so
   they need 1280 pixels at a font of 16, which is 80em. */
@media (min-width: max(1280px, 80em)) and (min-aspect-ratio: 8 / 5) {
  .toasts, .uncopied { --toasts-inset: 1rem 1rem auto auto }

  .gauges {
    grid-area: 1 / 1;
    place-self: end start;
    position: relative;
    grid-template-columns: 4rem 3.2rem 4.3rem;
    margin: 0.9rem 1rem;
    padding: 0.5rem 0.75rem;
    border: 2px solid var(--ink);
    border-radius: var(--radius);
  }
}

/* ---- The controls ---- */

.dock {
  display: grid;
  gap: 0.5rem;
  padding: var(--dock-top) max(1rem, 50% - 42rem) 0.6rem;
  border-top: 2px solid var(--ink);
  background: #fffaee;
}

.controls { display: flex; align-items: center; justify-content: space-between; gap: 0.5rem }
.play { min-width: 6.2rem }
.volume { display: flex; align-items: center; gap: 0.4rem; flex: none; width: 6.5rem }
.volume input { min-width: 0 }
.volume small { font-size: 0.8rem; line-height: 1.1 }
.hint { display: grid; align-items: center; max-width: 19rem; margin: 0 0 0 auto; font-size: 0.8rem; font-style: italic; line-height: 1.1; text-align: right }
.hint span { grid-area: 1 / 1 }
.unsaid { visibility: hidden }

.controls > button, .tray button, .peg-switch {
  flex: none;
  height: 2.75rem;
  border: 2px solid transparent;
  color: var(--ink);
  background: #f5e9cb;
}

.controls > button:hover, .tray button:hover, .peg-switch:hover { background: #f0dcae }
.tray { display: flex; gap: 0.3rem }
.tray button { padding-inline: 0.5rem 0.7rem }
.tray button[aria-pressed="true"], .peg-switch:has(:checked) { border-color: var(--ink); background: white }
.peg-switch { display: flex; align-items: center; gap: 0.4rem; padding-inline: 0.5rem; border-radius: var(--radius); cursor: pointer }
.peg-switch input { margin: 0 }
.more { width: 2.75rem; margin-right: auto; padding: 0 }

.drawing {
  flex: none;
  width: 1.9rem;
  height: 1.9rem;
  stroke: var(--ink);
  stroke-width: 2.5;
  stroke-linecap: round;
  stroke-linejoin: round;
}

/* In one row, the hint has the width that the rest leave, and about 13rem keeps it to three lines.
   A label's type doesn't grow with the font, so each width here is part pixels and part ems.

   With all their labels, the rest measure about 416px + 38.6em. This width is 1240 at a font of 16,
   and leaves the hint 13rem, or 14 at a font of 24. Below it, the tray's labels go. */
@media (max-width: calc(360px + 55em)) {
  .tray button { gap: 0; min-width: 2.75rem; padding-inline: 0.3rem; font-size: 0 }
}

/* The rest then measure about 160px + 37em, which with the hint's 13 is 960 at a font of 16. Below
   that, a label goes under its icon. */
@media (max-width: calc(160px + 50em)) {
  .play, .sweep, .peg-switch {
    flex-direction: column;
    justify-content: center;
    gap: 0.15rem;
    min-width: 3.2rem;
    padding: 0 0.2rem;
    font-size: 0.8rem;
    line-height: 1;
  }
}

/* Compact and upright: the hint, the tray with Peg, and the other controls each have a row. */
@media (max-width: 800px) {
  .controls { display: grid; grid-template-columns: repeat(3, minmax(0, 1fr)) minmax(0, 1.2fr) auto; gap: 0.4rem }
  .hint { grid-area: 1 / 1 / 2 / -1; max-width: none; margin: 0; text-align: center }
  .tray { grid-area: 2 / 1 / 3 / -2 }
  .peg-switch { grid-area: 2 / -2 }
  .tray button { flex: 1; min-width: 0; padding: 0 }
  .more { width: auto; margin: 0 }
  .volume { grid-column: span 2; width: auto }
}

/* Sideways: there's height for only one row, so the hint goes below it, where it has room to follow
   the browser's font. */
@media (max-height: 480px) and (min-width: 568px) and (max-width: 800px) {
  .dock { padding-inline: 0.5rem }
  .controls { grid-template-columns: 1fr minmax(14.5rem, 5fr) 1fr 1fr 2.75rem minmax(5rem, 2fr); gap: 0.5rem 0.3rem }
  .hint { grid-area: 2 / 1 / 3 / -1; font-size: medium }
  .hint span { font-size: 0.8em }
  .tray, .peg-switch, .volume { grid-area: auto }
}

/* ---- The strip ---- */

.strip { display: grid; grid-template-columns: repeat(var(--bars-across), 1fr); gap: 0.3rem 0.5rem }

.bar {
  container-type: inline-size;
  display: grid;
  grid-template-columns: repeat(8, minmax(0, 1fr));
  overflow: hidden;
  border: 1px solid #c9b083;
  border-radius: 8px;
}

.slot { position: relative; height: 2.3rem; min-height: 0; border-radius: 0; outline-offset: -2px }
.slot:nth-child(odd) { background: #f5e9cb }
.slot:hover { background: #f0dcae }
.slot.playing { background: #ffd9a8; box-shadow: inset 0 -4px var(--primary) }
.slot .drawing { position: absolute; inset: 10%; width: 80%; height: 80% }
.slot .drawing + .drawing { translate: 10% -8%; rotate: 15deg }
.slot .peg { position: absolute; top: 0; right: 0; height: 70%; stroke: var(--ink); stroke-width: 3; stroke-linejoin: round }

/* A narrow slot has no room for a peg beside its thing, so a short one stands above it. */
@container (max-width: 15rem) {
  .slot:has(.peg) .drawing { top: 24% }
  .slot .peg { right: 8% }
  .slot .peg path:first-child { transform: scaleY(0.42); transform-box: fill-box }
}

.patch {
  position: absolute;
  inset: 22% 8% 14%;
  border-radius: 55% 45% 60% 40% / 60% 45% 55% 40%;
  opacity: 0.6;
}
