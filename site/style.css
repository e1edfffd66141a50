@import "stet/look";

@palette { color: #1b1915; gray: warm; buttons: ink }

:root {
  --paper: #f3eddd;
  --ink: #15130f;
  --faded-ink: #575145;
  --radius: 0px;
  --font-sans: Georgia, "Liberation Serif", "Times New Roman", serif;
  --font-heading: "Avenir Next Condensed", "Franklin Gothic Demi Cond", "Arial Narrow",
    "Liberation Sans Narrow", "Roboto Condensed", sans-serif-condensed, Impact, sans-serif;
}

html,
body,
.paper {
  background: var(--paper);
  color: var(--ink);
}

h1,
h2,
h3,
p,
figure {
  margin: 0;
}

h1,
h2,
h3 {
  font-family: var(--font-heading);
  font-weight: 700;
  line-height: 1;
  text-transform: uppercase;
}

/* The ink is always black, so a browser's own dark theme mustn't darken the paper behind it. */
canvas {
  display: block;
  width: 100%;
  background: var(--paper);
  color-scheme: only light;
  forced-color-adjust: none;
}

/* The photograph is as large as it can be with its controls still in the window. */
.paper {
  --photo-width: clamp(40rem, (100vh - 15rem) * 1.5, 78rem);
  display: grid;
  grid-template-columns: minmax(0, var(--photo-width)) 21rem;
  grid-template-rows: auto auto auto 1fr;
  column-gap: 1rem;
  overflow-x: clip;
  justify-content: center;
  padding: 0.5rem 1.25rem 2rem;
}

.paper > header {
  container-type: inline-size;
}

.folio {
  display: flex;
  justify-content: space-between;
  border-bottom: 4px double;
  font-size: 0.85rem;
  font-variant: small-caps;
  letter-spacing: 0.04em;
}

h1 {
  padding-block: 0.3rem 0.25rem;
  font-size: min(9.4cqw, 5rem);
  font-style: italic;
  letter-spacing: -0.01em;
  text-align: center;
}

#lake {
  aspect-ratio: 3 / 2;
  box-shadow: 0 0 0 1.5px var(--ink);
  scroll-margin-block: 5rem;
  cursor: grab;
  touch-action: none;
  user-select: none;
}

@media (forced-colors: active) {
  #lake {
    outline-color: Highlight;
  }
}

#lake.held {
  cursor: grabbing;
}

.photograph figcaption {
  display: grid;
  margin: 0;
  padding-block: 0.45rem;
  color: var(--ink);
  font-size: 0.95rem;
  line-height: 1.3;
}

/* The dateline keeps changing, so it has a line to itself where it can't jog the rest. */
.photograph strong {
  display: block;
  font-family: var(--font-heading);
  font-weight: 700;
  text-transform: uppercase;
}

/* All the captions share one space, so that a change of caption can't move the controls. */
.photograph p {
  grid-area: 2 / 1;
}

.photograph p:not(.shown) {
  visibility: hidden;
}

.controls {
  display: flex;
  flex-wrap: wrap;
  align-items: center;
  gap: 0.5rem 1rem;
  padding-block: 0.4rem;
  border-top: 1px solid;
}

.controls label {
  flex: 1 1 13rem;
  gap: 0;
  font-weight: 400;
  white-space: nowrap;
}

.controls label:first-child {
  flex-basis: 7rem;
}

.controls small {
  color: var(--faded-ink);
  font-style: italic;
}

.controls input {
  width: 100%;
  accent-color: var(--ink);
}

.controls b,
button {
  font-family: var(--font-heading);
  font-weight: 700;
  text-transform: uppercase;
}

.controls .segmented {
  gap: 0;
  padding: 0;
  background: none;
}

.paper button {
  height: 2.25rem;
  margin-left: -1px;
  border: 1px solid var(--ink);
  background: none;
  box-shadow: none;
  color: var(--ink);
}

.paper button[aria-pressed="true"] {
  background: var(--ink);
  color: var(--paper);
}

.margin,
.paper::before {
  grid-area: 1 / 2 / span 4;
}

/* The rule beside the margin runs the whole length of the page. */
.paper::before {
  content: "";
  box-shadow: -1px 0 var(--ink);
}

/* This keeps results from scrolling the column away, as src/steady_column.stet explains. */
.paper:has(.column.in-sight) .stories {
  overflow-anchor: none;
}

.margin {
  align-self: start;
  padding-left: 1rem;
}

.margin h2 {
  padding: 0.3rem;
  background: var(--ink);
  color: var(--paper);
  font-size: 0.95rem;
  letter-spacing: 0.3em;
  text-align: center;
}

.score,
.byline {
  display: flex;
  justify-content: space-between;
  font-family: var(--font-heading);
}

.score {
  flex-wrap: wrap;
  justify-content: space-evenly;
  column-gap: 0.4rem;
  font-size: 1.1rem;
  text-transform: uppercase;
}

.score b {
  font-size: 2.1rem;
  font-weight: 700;
}

.tip {
  display: grid;
  grid-template-columns: 1fr auto auto;
  align-items: center;
  gap: 0.3rem 0.5rem;
  margin-bottom: 0.6rem;
  padding: 0.4rem 0.5rem;
  border: 3px double;
  font-size: 0.95rem;
  line-height: 1.3;
}

.tip [aria-live] {
  grid-column: 1 / -1;
}

/* The words have a line to themselves, so that no news of a tip can move what's below. */
.tip b {
  display: block;
}

.tip b,
.tip label,
.tip [role="timer"],
.scoop-label {
  font-family: var(--font-heading);
  font-weight: 700;
}

.tip b,
.tip label,
.scoop-label {
  text-transform: uppercase;
}

.tip [role="timer"] {
  white-space: nowrap;
}

.tip button {
  padding-inline: 0.6rem;
}

.tip button[aria-disabled="false"],
.tip.scoop b,
.scoop-label {
  background: var(--ink);
  color: var(--paper);
}

.tip.scoop b,
.scoop-label {
  width: fit-content;
  padding-inline: 0.4rem;
  letter-spacing: 0.1em;
}

.scoop-label {
  margin-bottom: 0.3rem;
}

.margin h3 {
  margin-bottom: 0.35rem;
  font-size: 1.3rem;
}

.margin article {
  padding-block: 0.6rem;
  border-top: 1px solid;
}

.margin article:first-child h3,
.waiting h3 {
  font-size: 1.9rem;
  font-style: italic;
}

.margin canvas {
  aspect-ratio: 320 / 112;
  box-shadow: 0 0 0 1.5px var(--ink);
}

.byline {
  align-items: center;
  margin-block: 0.4rem 0.2rem;
  font-size: 0.95rem;
}

.verdict b {
  margin-right: 0.3rem;
}

.byline button {
  height: 1.5rem;
  min-height: 0;
  padding: 0 0.4rem;
  font-size: 0.8rem;
}

.report {
  font-size: 0.88rem;
  line-height: 1.25;
}

.waiting {
  padding: 2rem 1rem;
  border: 1px dashed;
  text-align: center;
}

.column {
  padding-top: 0.9rem;
  border-top: 4px double;
}

.column h2 {
  margin-bottom: 0.7rem;
  font-size: 1.7rem;
}

.column div {
  columns: 15rem;
  column-gap: 1.6rem;
  column-rule: 1px solid;
  font-size: 1.02rem;
  line-height: 1.4;
}

.column p {
  margin-bottom: 0.7rem;
}

.column p:first-child::first-letter {
  float: left;
  padding: 0.2rem 0.3rem 0 0;
  font-size: 3.1rem;
  font-weight: 700;
  line-height: 0.8;
}

@media (prefers-reduced-motion: no-preference) {
  .margin article {
    animation: stamp 180ms ease-in;
  }
}

@keyframes stamp {
  from {
    opacity: 0;
    transform: scale(1.1) rotate(-2deg);
  }
}

/* In a short window, the title moves up into the folio to leave room for the whole photograph. */
@media (orientation: landscape) and (max-height: 33rem),
  (orientation: landscape) and (max-height: 38rem) and (max-width: 60rem) {
  .paper > header {
    display: grid;
  }

  .folio,
  h1 {
    grid-area: 1 / 1;
  }

  .folio {
    align-items: center;
    border-bottom: none;
  }

  .folio span:nth-child(2) {
    display: none;
  }

  h1 {
    padding-top: 0;
    font-size: min(4.5cqw, 1.75rem);
  }

  #lake {
    max-width: calc((100vh - 2.75rem) * 1.5);
    margin-inline: auto;
    scroll-margin-block: 2.5rem 0;
  }
}

@media (max-width: 60rem) {
  .paper {
    grid-template: none / minmax(0, 1fr);
    padding-inline: 0.6rem;
  }

  /* A finger on the photograph can't scroll, so it mustn't fill a phone that's on its side. */
  #lake {
    max-width: 120vh;
    margin-inline: auto;
  }

  /* The margin goes below, but the tip stays with the photograph. */
  .photograph,
  .margin {
    display: contents;
  }

  .paper::before {
    content: none;
  }

  .tip {
    grid-row: 3;
    margin-block: 0.5rem 0;
  }

  .margin > header {
    padding-top: 0.5rem;
  }

  .stories {
    display: grid;
    grid-template-columns: repeat(auto-fill, minmax(17rem, 1fr));
    column-gap: 1.25rem;
  }
}

/* A phone on its side has no room under the photograph, so the tip stands beside it. */
@media (max-width: 60rem) and (min-aspect-ratio: 17 / 10) {
  .paper {
    grid-template-columns: 120vh minmax(0, 1fr);
  }

  .paper > *,
  .photograph > *,
  .margin > * {
    grid-column: 1 / -1;
  }

  #lake {
    grid-column: 1;
  }

  .tip {
    grid-area: 2 / 2;
    grid-template: 1fr 1lh auto auto / minmax(0, 1fr);
    align-items: start;
    margin: 0;
  }
}
