.figure { stroke-linecap: round; stroke-linejoin: round }
.complexion-0 { --skin: #c98a5b }
.complexion-1 { --skin: #b57445 }
.complexion-2 { --skin: #d99f70 }

.shadow { fill: #0006 }
.skirt { animation: twirl 0.9s cubic-bezier(0.2, 0.7, 0.3, 1) }
.swirl { animation: swirl 9s linear infinite; animation-play-state: var(--swirling, paused) }
.hem { fill: var(--deep) }
.named .hem { stroke: var(--cream); stroke-width: 2.6 }
.tier { fill: var(--move) }
.folds { fill: none; stroke: var(--deep); stroke-width: 1; opacity: 0.4 }

.arms-outline { fill: none; stroke: var(--ink); stroke-width: 7.4; opacity: 0.6 }
.arms { fill: none; stroke: var(--skin); stroke-width: 6 }
.shawl { fill: var(--deep) }
.braids { fill: none; stroke: var(--ink); stroke-width: 4.6; stroke-dasharray: 0.5 3.2 }
.face { fill: var(--skin) }
.hair { fill: var(--ink) }
.cheeks { stroke: #e5484d; stroke-width: 4; opacity: 0.55 }
.eyes { stroke: var(--ink); stroke-width: 2.6 }
.smile { fill: none; stroke: var(--ink); stroke-width: 1.2 }

.hat path { fill: #2b1c33; stroke: var(--ink); stroke-width: 1; transition: fill 0.2s }
.hat .band { fill: none; stroke: var(--move); stroke-width: 1.8 }
.hat text { fill: #fff; font: 800 23px var(--font-sans); text-anchor: middle }
.hat.met text { fill: var(--good) }
.hat.golden path { fill: var(--gold); stroke-width: 2 }
.hat.golden text { fill: var(--ink) }
.hat.broken path { fill: #c40f28; stroke: #fff; stroke-dasharray: 3 2; stroke-width: 1.4 }

@keyframes twirl {
  from { rotate: -200deg; scale: 0.7 }
  50% { scale: 1.1 }
}

@keyframes swirl {
  to { rotate: 360deg }
}
