.chart-card { grid-area: chart; align-self: start }

.star { width: 100%; overflow: visible; user-select: none; -webkit-user-select: none }

.line path { stroke: var(--line); stroke-width: 2.5; stroke-dasharray: 1 6; stroke-linecap: round }
.line path:not(.tip) { stroke: #8a74b5 }
.line.filled path { stroke: var(--move); stroke-width: 3; stroke-dasharray: none }
.line.filled .tip { fill: var(--move); stroke: none }

.entry { cursor: pointer; outline: none; -webkit-tap-highlight-color: transparent }
.entry[aria-disabled="true"] { cursor: default; opacity: 1 }
.reach { fill: transparent }
.disk { fill: #3d2a5e; stroke: #a892d4; stroke-width: 1.5; transition: fill 0.15s }
.entry text { fill: var(--cream); font: 700 17px var(--font-sans); text-anchor: middle }
.entry path { fill: none; stroke: var(--ink); stroke-width: 2.2; stroke-linecap: round; stroke-linejoin: round }
.entry.filled .disk { fill: var(--move); stroke: var(--panel) }
.entry.given .disk { stroke: var(--cream); stroke-width: 3.5 }
.entry:hover:not([aria-disabled="true"]) .reach { fill: #ffffff30 }
.entry.marked .reach { stroke: var(--marked); stroke-width: 5 }
.focus-ring { display: none; fill: none; stroke: var(--gold); stroke-width: 3; pointer-events: none }
.entry:focus-visible .focus-ring { display: inline }

ul { display: grid; gap: 2px; margin: 0; padding: 0; list-style: none }
li { display: flex; align-items: center; gap: 0.35rem; margin: 0; padding: 3px 5px; border-radius: 8px; font-size: 0.9rem }
.words { display: contents }
b { color: var(--move) }
.verb { flex: 1; color: var(--faint); line-height: 1 }
li.marked { box-shadow: inset 0 0 0 2px var(--marked) }
li.broken { gap: 0.2rem; background: #8e1024 }
li.broken :is(b, .verb) { color: #fff }
li.broken .verb { font-size: 0.72rem }
li.broken .pip { width: 1.25rem }
.pip { flex: none; width: 1.6rem; height: 1.6rem }
.blank { border: 1.5px dashed #8a74b5; border-radius: 50%; scale: 0.9 }
