.chart-card { grid-area: chart; align-self: start }

.star { width: 100%; overflow: visible; user-select: none; -webkit-user-select: none }

.line path { stroke: var(--line); stroke-width: 2.5; stroke-dasharray: 1 6; stroke-linecap: round }
.line path:not(.tip) { stroke: #8a74b5 }
.line.filled path { stroke: var(--move); stroke-width: 3; stroke-dasharray: none }
.line.filled .tip { fill: var(--move); stroke: none }

.entry { cursor: pointer; outline: none; -webkit-tap-highlight-color: transparent }
.entry[aria-disabled="true"] { cursor: default; opacity: 1 }
.reach { fill: transparent }
.disk { fill: #3d2a5e; stroke: #a892d4; stroke-width: 1.5; transition: fill 0.15s }
.entry text { fill: var(--cream); font: 700 17px var(--font-sans); text-anchor: middle }
.entry path { fill: none; stroke: var(--ink); stroke-width: 2.2; stroke-linecap: round; stroke-linejoin: round }
.entry.filled .disk { fill: var(--move); stroke: var(--panel) }
.entry.given .disk { stroke: var(--cream); stroke-width: 3.5 }
.entry:hover:not([aria-disabled="true"]) .reach { fill: #ffffff30 }
.entry.marked .reach { stroke: var(--marked); stroke-width: 5 }
.focus-ring { display: none; fill: none; stroke: var(--gold); stroke-width: 3; pointer-events: none }
.entry:focus-visible .focus-ring { display: inline }

ul { display: grid; gap: 2px; margin: 0; padding: 0; list-style: none }
li { display: flex; align-items: center; gap: 0.35rem; margin: 0; padding: 3px 5px; border-radius: 8px; font-size: 0.9rem }
.words { display: contents }
b { color: var(--move) }
.verb { flex: 1; color: var(--faint); line-height: 1 }
li.marked { box-shadow: inset 0 0 0 2px var(--marked) }
li.broken { gap: 0.2rem; background: #8e1024 }
li.broken :is(b, .verb) { color: #fff }
li.broken .verb { font-size: 0.72rem }
li.broken .pip { width: 1.25rem }
.pip { flex: none; width: 1.6rem; height: 1.6rem }
.blank { border: 1.5px dashed #8a74b5; border-radius: 50%; scale: 0.9 }

@media (width < 70rem) {
  .star { max-width: 17rem; justify-self: center }
}

/* On a phone the rows stand beside the star, and how to press it is only told where there's room. */
@media (width < 40rem) {
  .chart-card { grid-area: card; grid-template: "star title" auto "star rows" 1fr / minmax(0, 1fr) minmax(0, 1fr); gap: 0 0.25rem }
  hgroup { display: contents }
  h2 { grid-area: title; padding-left: 3px }
  hgroup p { display: none; grid-column: 1 / -1; order: 1 }
  .star { grid-area: star; height: max(9.75rem, 22svh) }
  ul { grid-area: rows; gap: 1px; grid-auto-rows: 1fr }
  li, li.broken { gap: 2px; padding: 0 3px; font-size: 0.78rem; line-height: 1 }
  .words { display: flex; flex: 1; flex-wrap: wrap; align-items: baseline; column-gap: 0.2rem; min-width: 0 }
  .verb, li.broken .verb { font-size: 0.66rem; white-space: nowrap }
  .pip { width: 1.15rem; height: 1.15rem }
  li.broken .pip { width: 1rem }
}

@media (width < 40rem) and (height >= 50rem) {
  hgroup p { display: block }
}

/* A phone with a larger font, as in app.css. The rows go under the star if they would crowd it. */
@media (360px <= width < 22.5rem), (340px <= width < 21.2rem), (width < 20rem) {
  .chart-card { grid-template-columns: minmax(164px, 1fr) minmax(0, 1fr) }
  .star { height: auto }
  .pip, li.broken .pip { width: 16px; height: 16px }
  .verb, li.broken .verb { flex: auto; white-space: normal }

  @media (width < 17.5rem), (width < 360px) {
    .chart-card { grid-template: "title" "star" "rows" / minmax(0, 1fr) }
    .star { max-width: 60vw }
    .pip, li.broken .pip { width: 1rem; height: 1rem }
  }
}
