.wrestler { cursor: pointer; outline: none; -webkit-tap-highlight-color: transparent }
.halo { fill: transparent; transition: fill 0.15s }
.wrestler:hover .halo { fill: #ffffff26 }
.wrestler[aria-pressed="true"] .halo {
  fill: #ffd76655;
  stroke: var(--gold);
  stroke-width: 3;
}
.wrestler[aria-pressed="true"] { --swirling: running }
.wrestler.marked .halo { stroke: var(--marked); stroke-width: 4 }

/* This stands in for the outline. It's light on dark, to show on the mat and on a champion's rays. */
.focus-ring { visibility: hidden; fill: none; stroke: var(--ink); stroke-width: 4; pointer-events: none }
.focus-ring circle + circle { stroke: #fff; stroke-width: 2; stroke-dasharray: 7 4 }
.wrestler:focus-visible .focus-ring { visibility: visible }

/* She gathers in her skirt, so that the square shows all the way round her. */
.trial-square ~ .stance :global(.skirt) { scale: 0.88 }
.trial-square ~ .stance :global(.shadow) { fill: var(--ink); scale: 0.91; translate: 0 -3.6px }

.glory { fill: var(--cream); animation: glory 0.6s ease-out }

.stance { transition: 0.22s cubic-bezier(0.3, 1.5, 0.6, 1); transition-property: translate, scale, rotate }
.stance.losing { scale: 0.86; rotate: -22deg }
.stance.winning { scale: 1.2; rotate: 8deg }

.name-tag { --belt: var(--marked); pointer-events: none }
.name-tag.supposed { --belt: #fff }
.name-tag rect { fill: var(--belt); stroke: var(--ink); stroke-width: 0.8 }
.name-tag text { fill: var(--ink); font: 700 9.5px var(--font-sans); text-anchor: middle }

@keyframes glory {
  from { scale: 0.5; rotate: -60deg }
}
