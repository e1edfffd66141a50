@import "stet/look";

@palette { color: #1b1915; gray: warm; buttons: ink }

:root {
  --paper: #f3eddd;
  --ink: #15130f;
  --faded-ink: #575145;
  --radius: 0px;
  --font-sans: Georgia, "Liberation Serif", "Times New Roman", serif;
  --font-heading: "Avenir Next Condensed", "Franklin Gothic Demi Cond", "Arial Narrow",
    "Liberation Sans Narrow", "Roboto Condensed", sans-serif-condensed, Impact, sans-serif;
}

html,
body {
  background: var(--paper);
  color: var(--ink);
}

h1,
h2,
h3 {
  font-weight: 700;
  line-height: 1;
  text-transform: uppercase;
}

canvas {
  display: block;
  width: 100%;
}

/* The photograph is as large as it can be with its controls still in the window. */
.paper {
  --photo-width: clamp(40rem, (100vh - 14.5rem) * 1.5, 78rem);
  display: grid;
  grid-template-columns: minmax(0, var(--photo-width));
  justify-content: center;
  padding: 0.5rem 1.25rem 2rem;
}

.paper > header {
  container-type: inline-size;
}

.folio {
  display: flex;
  justify-content: space-between;
  border-bottom: 4px double;
  font-size: 0.85rem;
  font-variant: small-caps;
  letter-spacing: 0.04em;
}

h1 {
  padding-block: 0.3rem 0.25rem;
  font-size: min(9.4cqw, 4.75rem);
  font-style: italic;
  letter-spacing: -0.01em;
  text-align: center;
}

#lake {
  aspect-ratio: 3 / 2;
  box-shadow: 0 0 0 1.5px var(--ink);
  cursor: grab;
  touch-action: none;
  user-select: none;
}

#lake.held {
  cursor: grabbing;
}

.photograph figcaption {
  margin: 0;
  padding-block: 0.45rem;
  color: var(--ink);
  font-size: 0.95rem;
  line-height: 1.3;
}

/* The dateline keeps changing, so it has a line to itself where it can't jog the rest. */
.photograph strong {
  display: block;
  font-family: var(--font-heading);
  font-weight: 700;
  text-transform: uppercase;
}

.controls {
  display: flex;
  flex-wrap: wrap;
  align-items: center;
  gap: 0.5rem 1.25rem;
  padding-block: 0.4rem;
  border-top: 1px solid;
}

.controls label {
  flex: 1 1 15rem;
  gap: 0;
  font-weight: 400;
  white-space: nowrap;
}

.controls label:first-child {
  flex-basis: 9rem;
}

.controls small {
  color: var(--faded-ink);
  font-style: italic;
}

.controls input {
  width: 100%;
  accent-color: var(--ink);
}

.controls :is(b, button) {
  font-family: var(--font-heading);
  font-weight: 700;
  text-transform: uppercase;
}

.controls .segmented {
  gap: 0;
  padding: 0;
  background: none;
}

.controls button {
  height: 2.25rem;
  margin-left: -1px;
  border: 1px solid var(--ink);
  background: none;
  box-shadow: none;
  color: var(--ink);
}

.controls button[aria-pressed="true"] {
  background: var(--ink);
  color: var(--paper);
}
