@import "stet/look";

@palette { color: #1d5666; gray: warm }

:root {
  --ink: #2b2118;
  --faint-ink: #66584a;
  --paper: #f8f1e0;
  --rule: #d8c9a8;
  --sketch: #c22f1c;
  --radius: 6px;
  --font-size: 17px;
  --font-sans: "Iowan Old Style", Palatino, "Palatino Linotype", serif;
  --font-heading: var(--font-sans);
}

html, body { background: var(--paper) }

main {
  --chart-size: min(46vw, max(100dvh - 8.5rem, 20rem), 52rem);
  display: grid;
  grid-template:
    "header header" auto
    "lookout chart" auto
    "orders chart" 1fr
    / minmax(0, max(var(--chart-size), 30rem)) var(--chart-size);
  justify-content: center;
  gap: 0.75rem 2rem;
  padding: 1rem 1.5rem;
  color: var(--ink);
  background: none;
}

main > header {
  grid-area: header;
  display: flex;
  flex-wrap: wrap;
  align-items: center;
  gap: 0 1rem;
  padding-bottom: 0.5rem;
  border-bottom: 3px double var(--rule);
}

h1 { margin: 0 auto 0 0; font-size: 1.9rem; font-style: italic; font-weight: 500 }

main .row > button:not(.primary, .ghost), .notebook button {
  border: 1px solid var(--faint-ink);
  background: #fffaee;

  &:hover:enabled { background: white }
}

.tally { margin: 0 }

.layers { position: relative }
.layers canvas { position: absolute; inset: 0; width: 100%; height: 100% }

/* The view from the boat */

.lookout { grid-area: lookout; container-type: inline-size; margin: 0.5rem 0 0; scroll-margin-top: 6rem }

.lookout .layers {
  aspect-ratio: 100 / 53;
  box-shadow: 0 0 0 1px var(--ink), 0 0 0 5px var(--paper), 0 0 0 6px var(--ink);
}

.fuse { position: absolute; bottom: 0; left: 0; height: 5px; background: #ffd98a }

.lookout figcaption {
  display: flex;
  justify-content: space-between;
  gap: 0 1rem;
  margin-top: 0.7rem;
  color: var(--faint-ink);
  font-size: 0.9rem;
  font-style: italic;
  font-variant-numeric: tabular-nums;
}

/* The caption keeps one height, so that what's under it doesn't move as the boat does. */
@container (max-width: 33rem) {
  .lookout figcaption { flex-direction: column; height: 2lh }
}

/* The chart */

.chart-table { grid-area: chart }

.chart {
  aspect-ratio: 1;
  border-radius: var(--radius);
  user-select: none;
}

.chart.steerable { cursor: crosshair; touch-action: none }

.summits {
  display: flex;
  flex-wrap: wrap;
  justify-content: center;
  gap: 0.2rem 1rem;
  margin: 0.3rem 0 0;
  padding: 0;
  list-style: none;
  font-size: 0.9rem;
}

:is(.summits, .pad) b {
  display: inline-block;
  width: 1.5em;
  border-radius: 50%;
  color: var(--paper);
  font: bold 0.75rem / 1.5 system-ui, sans-serif;
  text-align: center;
}

/* What to do next */

.orders { grid-area: orders; display: grid; align-content: start; gap: 0.7rem }
.orders > h2 { margin: 0; font-size: 1.4rem; outline: none }
.orders > h2 small { color: var(--faint-ink); font-size: 0.9rem; font-weight: normal }
.orders > p { margin: 0 }
.orders > .row { flex-wrap: nowrap; margin-top: 0.2rem }

.orders > .row > button {
  flex: 0 1 auto;
  min-height: 2.75rem;
  padding: 0 1rem;
  line-height: 1.1;
  white-space: normal;
}

.comparison { display: grid; gap: 0.7rem }

.verdicts {
  display: flex;
  flex-wrap: wrap;
  gap: 0 1.2rem;
  margin: 0;
  padding: 0;
  list-style: none;
  font-size: 0.85rem;
  line-height: 1.25;
}

.mistaken { color: var(--sketch) }
.passage { display: flex; align-items: center; gap: 0.7rem; font-size: 0.9rem; white-space: nowrap }
.passage input { flex: 1; width: 0 }
.likeness { margin: 0; color: var(--faint-ink); font-size: 0.9rem; font-variant-numeric: tabular-nums }
.red-ink { color: var(--sketch); text-decoration: underline dashed; text-underline-offset: 0.25em }

/* Notes */

main.noting {
  grid-template-areas: "header header" "lookout chart" "orders chart" "notebook chart";
  grid-template-rows: auto auto auto 1fr;
  padding-bottom: 0;
}

.noting .orders { gap: 0.4rem }

.notebook {
  grid-area: notebook;
  display: flex;
  flex-wrap: wrap;
  align-content: start;
  align-items: start;
  gap: 0.2rem 0.6rem;
  margin-top: -0.3rem;
  outline: none;
  font-size: 0.85rem;
  line-height: 1.1;
}

.notebook button { height: auto; min-height: 0; padding: 0 0.5rem; font: inherit; white-space: normal }
.notebook p { margin: 0 }
.remarks { flex: 1 1 11rem; align-self: center; font-size: 0.8rem; line-height: 1.05 }
.refusal { color: var(--sketch) }

.notebook ol { display: flex; gap: 0.2rem; width: 100%; margin: 0; padding: 0; list-style: none }
.notebook li { display: flex }
.notebook li button { flex: 1; gap: 0.2rem; min-height: 1.8rem }

.pad { display: flex; align-items: center; gap: 0.2rem }
.pad > span { margin-right: 0.1rem; font-style: italic }
.pad > button { height: 2.1rem; touch-action: manipulation }
.notebook .pad > [aria-pressed="true"]:enabled { color: white; background: #1d5666 }
.pad > [aria-pressed="true"] b { outline: 2px solid white }

/* Dialogs */

dialog { width: 34rem; border: 1px solid var(--ink); color: var(--ink); background: var(--paper) }
dialog h2 { font-size: 1.5rem; outline: none }
.logbook { --background: var(--paper); --card: var(--paper); --popover: var(--paper) }
.logbook tr { --row-background: var(--paper) }
.help h3 { font-size: 1.05rem }
.help li + li { margin-top: 0.3rem }

/* The help is too long for most screens, so its button stays at the bottom. */
.help { padding-bottom: 0 }
.help .row { position: sticky; bottom: 0; padding-block: 0.5rem; background: var(--paper) }

/* On a phone held either way, the pad and the notes each fill one row. */

@media (max-width: 56rem) and (orientation: portrait), (max-width: 36rem),
  (orientation: landscape) and (max-height: 30rem) and (width <= 62rem) {
  .notebook { gap: 0; margin-top: 0 }
  .notebook, .remarks { font-size: 0.75rem; line-height: 1.15 }
  .pad, .remarks { flex-basis: 100% }
  .pad > button { flex: 1; min-width: 0; padding: 0 }
  .pad > .relation { flex: 1.7; line-height: 1 }
  .notebook ol:has(li) { margin-block: 0.2rem }
  .notebook li button { padding: 0 0.25rem; line-height: 1 }
  .remarks { order: 1 }

  /* The line is kept for it, so that placing the boat moves nothing. */
  .notebook:has(li) .fit { min-height: 1lh }
}

/* On a narrow screen, all is in one column, and the buttons stay at the bottom. */

@media (max-width: 56rem) and (orientation: portrait), (max-width: 36rem) {
  main {
    grid-template: "header" "lookout" "chart" "orders" / minmax(0, 32rem);
    gap: 0.4rem;
    padding: 0.5rem 0.8rem 7rem;
  }

  main > header { gap: 0 0.2rem; padding-bottom: 0.2rem }
  h1 { font-size: 1.25rem }
  .tally { order: 1; width: 100%; font-size: 0.85rem }
  .lookout figcaption { font-size: 0.8rem; line-height: 1.25 }
  .summits { gap: 0.2rem 0.5rem; font-size: 0.8rem }
  .orders > h2 { font-size: 1.15rem }
  dialog { padding: 1rem }

  /* src/reading.stet offers "More to read" while a reveal's words run past the top of this row. */
  .orders > .row {
    position: fixed;
    inset: auto 0 0;
    justify-content: center;
    padding: 0.5rem;
    border-top: 1px solid var(--rule);
    background: var(--paper);
  }

  .orders > .row > button { padding-inline: 0.6rem; font-size: 0.85rem }

  main.noting {
    grid-template: "header" "lookout" "chart" "notebook" "orders" / minmax(0, 32rem);
    padding-bottom: 0;
  }

  .noting .orders { height: max-content; padding-bottom: 7rem }

  /* Where there's the height for it, the chart gives up just enough to keep the notes in sight too.
     They stack upward from the pad, so that stays under the player's finger. */
  @media (min-height: 46rem) {
    main.noting {
      grid-template-rows: auto auto minmax(15rem, max-content) auto minmax(3.6rem, 1fr);
      height: 100svh;
    }

    .noting .chart-table { display: flex; flex-direction: column; align-items: center }
    .noting .chart { height: min(100vw - 1.6rem, 32rem); min-height: 0 }
    .notebook { flex-wrap: wrap-reverse }
  }

  /* In a reveal, the chart takes just the height that the result and the clue leave free. */
  main.revealing {
    --buttons-height: 5rem;
    --summits-width: 4.2rem;
    --chart-size: calc(min(100vw - 1.6rem, 32rem) - var(--summits-width));
    grid-template-rows: auto auto minmax(15rem, var(--chart-size)) auto;
    align-content: start;
    height: 100svh;
    padding-bottom: var(--buttons-height);
  }

  .revealing .chart-table {
    container-type: size;
    display: flex;
    justify-content: center;
    align-items: center;
  }

  .revealing .chart { width: min(100cqh, 100cqw - var(--summits-width)) }

  .revealing .summits {
    flex-direction: column;
    width: var(--summits-width);
    padding-left: 0.4rem;
    white-space: nowrap;
  }

  .revealing .orders { position: relative; gap: 0.2rem }
  .clue { font-size: 0.95rem; line-height: 1.3 }

  /* The rest hangs below that first screenful, with room to scroll clear of the buttons. */
  .comparison { position: absolute; inset: 100% 0 auto; padding-top: 0.7rem }

  .comparison::after {
    content: "";
    position: absolute;
    inset: 100% 0 auto;
    height: var(--buttons-height);
  }
}

/* On a phone held sideways, the chart and the buttons stay at the right, and the rest can scroll. */

@media (orientation: landscape) and (max-height: 30rem) and (36rem < width <= 62rem) {
  main {
    --summits-width: 3.9rem;
    --chart-size: min(100svh - 3.75rem, 42vw);
    --side-width: calc(var(--chart-size) + var(--summits-width));
    grid-template: "header ." "lookout ." "orders ." / minmax(0, 1fr) var(--side-width);
    gap: 0.25rem 0.75rem;
    padding: 0 0.5rem 0.25rem 0.8rem;
  }

  main.noting {
    grid-template-areas: "header ." "lookout ." "notebook ." "orders .";
    padding-bottom: 0.25rem;
  }

  main > header { gap: 0 0.2rem; padding-bottom: 0 }
  h1 { flex: 1; font-size: 1.05rem; line-height: 1 }
  .tally { font-size: 0.8rem }
  @media (width < 48rem) { .tally { order: 1; width: 100%; line-height: 1.2 } }
  .lookout { margin-top: 0.4rem }
  .lookout .layers { max-width: max(80svh, 19rem); margin-inline: auto }
  .lookout figcaption { margin-top: 0.55rem; font-size: 0.8rem; line-height: 1.15 }

  /* With verdicts, the words may outgrow the screen, so they scroll under the view. On a very short
     screen that would leave them no room, so the view scrolls too. */
  main:has(.verdicts) .lookout {
    top: 0;
    z-index: 1;
    margin-top: 0;
    padding-top: 0.4rem;
    background: var(--paper);

    /* This flag tells src/reading.stet to scroll words only as far up as the view. */
    @media (min-height: 17rem) { position: sticky; --view-stays-put: yes }
    @media (width < 46rem) { .layers { max-width: 15rem } }
  }

  .chart-table {
    position: fixed;
    inset: 0 0.5rem 3.25rem auto;
    display: flex;
    align-items: center;
  }

  .chart { width: var(--chart-size) }

  .summits {
    flex-direction: column;
    width: var(--summits-width);
    padding-left: 0.3rem;
    font-size: 0.75rem;
    white-space: nowrap;
  }

  .orders, .noting .orders, .comparison { gap: 0.2rem }
  .orders { font-size: 0.875rem; line-height: 1.25 }
  .orders > h2 { font-size: 1rem }
  .orders > h2 small, .passage, .likeness { font-size: 0.8rem }
  .verdicts { font-size: 0.8rem; line-height: 1.1 }

  /* This flag tells src/reading.stet that words can be read down to the screen's edge. */
  .orders > .row {
    --buttons-beside-words: yes;
    position: fixed;
    inset: auto 0.5rem 0.4rem auto;
    justify-content: center;
    gap: 0.4rem;
    width: var(--side-width);
  }

  .orders > .row > button { padding-inline: 0.5rem; font-size: 0.85rem }

  /* A dialog that's too long to fit keeps its buttons at the bottom. */
  .logbook, .help { gap: 0.4rem; padding: 0.6rem 1rem 0 }
  .logbook :is(th, td) { height: auto; padding-block: 0.3rem }
  .logbook .row { position: sticky; bottom: 0; padding-block: 0.5rem; background: var(--paper) }
}
