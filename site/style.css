@import "stet/look";

@palette { color: #0f6b80; gray: warm }

:root {
  --radius: 10px;
  --beach: #f3e8d2;
  --paper: #fffaf0;
  --driftwood: #dfcfae;
  --navy: #0a3350;
  --coral: #c8372a;
  background: var(--beach);
}

body { background: var(--beach) }

.workshop {
  display: grid;
  grid-template-columns: minmax(0, 1fr) clamp(21rem, 27vw, 28rem);
  grid-template-rows: auto auto 1fr;
  gap: 0.9rem 1.75rem;
  max-width: 112rem;
  margin: 0 auto;
  padding: 1rem 1.5rem;
  background: var(--beach);
}

.workshop > header {
  display: flex;
  flex-wrap: wrap;
  align-items: center;
  justify-content: space-between;
  gap: 0.6rem 1rem;
}

h1 svg { display: block; width: 21rem; max-width: 100% }
h2 { color: var(--navy); font-size: 1.15rem; font-weight: 700 }
.hint { color: var(--muted-foreground); font-size: 0.8rem; line-height: 1.35 }

/* The sign and the tide */

.easel {
  position: sticky;
  top: 1rem;
  display: grid;
  grid-area: 2 / 1 / 4;
  align-self: start;
  gap: 0.9rem;
}

button.paint { min-width: 11rem; border-color: var(--driftwood); background: var(--paper) }

.stand { --tallest: max(20rem, 100dvh - 19rem) }

#sign {
  display: block;
  width: min(100%, var(--tallest) * var(--proportions));
  height: auto;
  margin-inline: auto;
}

.tide {
  --track: linear-gradient(to right, #fbeecb, #2fc4c4 40%, #14688a);
  display: flex;
  align-items: center;
  gap: 0.75rem;
  padding: 0.4rem 1.1rem;
  border-radius: 2rem;
  background: var(--navy);
  color: white;
}

.tide label {
  display: flex;
  align-items: center;
  gap: 0.4rem;
  color: inherit;
  font-size: 1.1rem;
  font-weight: 700;
}

.tide small { color: #b5dde2 }
.tide strong { min-width: 3.2em; text-align: end; font-variant-numeric: tabular-nums }

.tide input {
  flex: 1;
  min-width: 0;
  height: 2rem;
  appearance: none;
  background: none;
  cursor: ew-resize;
}

.tide input:focus-visible { outline: 2px solid white }

.tide input::-webkit-slider-runnable-track {
  height: 12px;
  border-radius: 6px;
  background: var(--track);
}

.tide input::-moz-range-track { height: 12px; border-radius: 6px; background: var(--track) }
.tide input::-moz-range-progress { background: none }

.tide input::-webkit-slider-thumb {
  width: 26px;
  height: 26px;
  margin-top: -7px;
  border: 3px solid white;
  border-radius: 50%;
  appearance: none;
  background: #f5533d;
  box-shadow: none;
}

.tide input::-moz-range-thumb {
  width: 20px;
  height: 20px;
  border: 3px solid white;
  border-radius: 50%;
  background: #f5533d;
}

/* The pigs */

.family {
  --portrait-width: clamp(2.9rem, 5vw, 4.2rem);
  --portrait-height: calc(var(--portrait-width) * 0.62);
  display: grid;
  grid-template-columns: repeat(4, minmax(0, 1fr));
  gap: 0.6rem;
}

.family footer { grid-column: 1 / -1 }
#depth-note { color: var(--navy); font-weight: 700 }

.family .pig { position: relative; display: grid }

/* A card is tall enough for Hold, and for the line that it adds. */
.family .pick {
  position: relative;
  align-items: start;
  justify-content: start;
  gap: 0.55rem;
  height: auto;
  min-height: 5.7rem;
  padding: 0.45rem 0.55rem;
  border: 1px solid var(--driftwood);
  border-bottom-width: 6px;
  background: var(--paper);
  box-shadow: 0 1px 0 1px var(--driftwood);
  line-height: 1.3;
  text-align: start;
  white-space: normal;
}

.family .pick[aria-pressed="true"] { background: #dff2f1; box-shadow: 0 0 0 2px var(--primary) }
.family svg { flex: none; width: var(--portrait-width); height: var(--portrait-height) }
.family .water { fill: #1aa7bd77 }
.family span { display: grid }
.family small { color: var(--muted-foreground); font-size: 0.78rem; font-weight: 400 }
.family .held { color: var(--navy); font-weight: 700 }

.family .hold {
  position: absolute;
  top: calc(var(--portrait-height) + 0.75rem);
  left: 0.6rem;
  width: var(--portrait-width);
  height: calc(4.25rem - var(--portrait-height));
  min-height: 0;
  padding: 0;
}

.family .hold[aria-pressed="true"] { background: var(--navy); color: white }

.family mark {
  position: absolute;
  top: -0.65rem;
  left: 0.3rem;
  padding: 0.05rem 0.45rem;
  border-radius: 1rem;
  background: #ffc83d;
  color: var(--navy);
  font-size: 0.72rem;
  font-weight: 700;
  rotate: -5deg;
}

.family .too-deep { left: auto; right: 0.3rem; background: var(--coral); color: white; rotate: 5deg }

@media (prefers-reduced-motion: no-preference) {
  .family mark { animation: cheer 0.4s cubic-bezier(0.3, 2.2, 0.6, 1) }
}

@keyframes cheer { from { scale: 0.3 } }

/* The bench of controls */

.bench {
  display: grid;
  grid-area: 1 / 2 / 4;
  align-self: start;
  gap: 1rem;
  padding: 1rem;
  border: 1px solid var(--driftwood);
  border-radius: 1rem;
  background: var(--paper);
}

.bench section > * { margin: 0 }
.bench section { display: grid; align-content: start; gap: 0.45rem; min-width: 0 }
.words label { grid-template-columns: 3rem 1fr; align-items: center }
.words input { grid-column: 2 }
.words bdi { color: var(--navy); font-size: 1rem; font-weight: 700 }

.tiles { display: grid; grid-auto-columns: minmax(0, 1fr); grid-auto-flow: column; gap: 0.35rem }

.tiles button {
  flex-direction: column;
  gap: 0.15rem;
  height: auto;
  padding: 0.35rem 0;
  font-size: 0.78rem;
}

.tiles svg { width: 2rem; height: 1.35rem }

.bench button[aria-pressed="true"] {
  border-color: var(--primary);
  background: #dff2f1;
  box-shadow: inset 0 0 0 1px var(--primary);
}

/* The size */

.sides { display: grid; grid-template-columns: 1fr 1fr auto; align-items: end; gap: 0.35rem }
.sides input { width: 100%; min-width: 0 }
.size .row > .segmented, .size .row button { flex: 1 }
#size-note { color: var(--coral) }

/* The reef */

.reef header { display: flex; align-items: center }
.reef h2 { flex: 1 }
.tools { display: flex; flex-wrap: wrap; gap: 0.35rem }
.coasts { display: grid; grid-template-columns: repeat(3, 1fr); gap: 0.35rem }
.tools button, .coasts button { flex: auto; padding-inline: 0.4rem }

#sandbox {
  display: block;
  width: 100%;
  border-radius: var(--radius);
  cursor: crosshair;
  touch-action: none;
  user-select: none;
}

#sandbox .repeat { fill: #fffaf066; stroke: white; stroke-width: 10; stroke-dasharray: 50 40 }

#sandbox .chin-line {
  stroke: white;
  stroke-width: 24;
  stroke-dasharray: 1 48;
  stroke-linecap: round;
  filter: drop-shadow(0 0 6px black);
}

#sandbox .cursor {
  fill: #fff3;
  stroke: white;
  stroke-width: 14;
  opacity: 0;
  filter: drop-shadow(0 0 10px black);
}

#sandbox:is(:hover, :active, :focus-visible) .cursor { opacity: 1 }

@media (width < 72rem) {
  .family { grid-template-columns: repeat(2, minmax(0, 1fr)) }
}

@media (width < 56rem) {
  .workshop { display: flex; flex-direction: column; padding: 0.75rem }
  .bench { align-self: auto; grid-template-columns: repeat(auto-fit, minmax(min(18rem, 100%), 1fr)) }

  /* The sign stays at the top while the rest scrolls under it, and the close view fits below. */
  :root { scroll-padding-top: calc(40svh + 1rem) }
  .easel { display: contents }

  .stand {
    --tallest: 40svh;
    position: sticky;
    top: 0;
    z-index: 1;
    margin: -0.4rem -0.75rem;
    padding: 0.4rem 0.75rem;
    background: var(--beach);
  }

  #sandbox { max-width: 72svh; justify-self: center }
  .tide { gap: 0.5rem; padding-inline: 0.8rem }
  .tide small { display: none }
}

/* High contrast. The browser leaves the colors of a drawing and of a pressed button alone, and drops
   a gradient, so these take the person's own colors here. The sign and the sandbox keep their paints. */

@media (forced-colors: active) {
  h1 g { stroke: CanvasText }

  .bench button[aria-pressed="true"],
  .family :is(.pick, .hold)[aria-pressed="true"] {
    forced-color-adjust: none;
    border-color: HighlightText;
    outline-color: CanvasText;
    background: Highlight;
    color: HighlightText;
    box-shadow: 0 0 0 1px Highlight;
  }

  .family [aria-pressed="true"] small { color: inherit }

  /* Left to the browser, a badge's text would get a plate of the page's color behind it. */
  .family mark, .family .too-deep { forced-color-adjust: none; background: Mark; color: MarkText }
  .family mark { outline: 1px solid MarkText }

  .tide { --track: CanvasText }
  .tide input::-webkit-slider-thumb { border-color: CanvasText; background: Canvas }
  .tide input::-moz-range-thumb { border-color: CanvasText; background: Canvas }
}
