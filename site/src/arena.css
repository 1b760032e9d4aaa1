.arena {
  display: block;
  width: 100%;
  height: 100%;
  overflow: visible;
  user-select: none;
  -webkit-user-select: none;
}

.arena.solved { --swirling: running }

.bout { pointer-events: none }
.bout circle { fill: #12263f; scale: 0.75 }
.bout path {
  fill: none;
  stroke: #cfe4f7;
  stroke-width: 2.2;
  stroke-linecap: round;
  stroke-linejoin: round;
  scale: 0.75;
}
.bout.given circle { fill: var(--cream); stroke: var(--ink); stroke-width: 1.5; scale: 1 }
.bout.given path { stroke: var(--ink); stroke-width: 2.6; scale: 1 }
.bout.broken circle { fill: #c40f28; stroke: #fff; stroke-dasharray: 3 2 }
.bout.broken path { stroke: #fff }
.bout.marked circle { stroke: var(--marked); stroke-width: 4 }

.burst { fill: var(--gold); stroke: #fff; stroke-width: 1.5; opacity: 0; animation: burst 0.7s ease-out }

@keyframes burst {
  from { opacity: 1; scale: 0.3 }
  40% { opacity: 1; scale: 1.25 }
  to { opacity: 0; scale: 1.5 }
}
