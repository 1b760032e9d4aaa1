.arena {
  display: block;
  width: 100%;
  height: 100%;
  overflow: visible;
  user-select: none;
  -webkit-user-select: none;
}

/* The halo shows the focus, which is always on the selected wrestler. */
.wrestler { cursor: pointer; outline: none; -webkit-tap-highlight-color: transparent }
.halo { fill: transparent; transition: fill 0.15s }
.wrestler:hover .halo { fill: #ffffff26 }
.wrestler[aria-pressed="true"] .halo {
  fill: #ffd76655;
  stroke: var(--gold);
  stroke-width: 3;
}
.wrestler[aria-pressed="true"] { --swirling: running }
.wrestler.marked .halo { stroke: var(--marked); stroke-width: 4 }

.bout { pointer-events: none }
.bout circle { fill: #12263f; scale: 0.75 }
.bout path {
  fill: none;
  stroke: #cfe4f7;
  stroke-width: 2.2;
  stroke-linecap: round;
  stroke-linejoin: round;
  scale: 0.75;
}
.bout.given circle { fill: var(--cream); stroke: var(--ink); stroke-width: 1.5; scale: 1 }
.bout.given path { stroke: var(--ink); stroke-width: 2.6; scale: 1 }
.bout.broken circle { fill: #c40f28; stroke: #fff; stroke-dasharray: 3 2 }
.bout.broken path { stroke: #fff }
.bout.marked circle { stroke: var(--marked); stroke-width: 4 }

.name-tag { pointer-events: none }
.name-tag rect { fill: var(--marked) }
.name-tag text { fill: var(--ink); font: 700 10px var(--font-sans); text-anchor: middle }
