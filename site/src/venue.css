.crowd { pointer-events: none }
.crowd path { fill: none; stroke-width: 21; stroke-linecap: round; stroke-dasharray: 0 6.25 }
.row-0 { stroke: #7a4a96; opacity: 0.6 }
.row-1 { stroke: #7a4a96; opacity: 0.35; stroke-dashoffset: 3 }
.row-2 { stroke: #7a4a96; opacity: 0.16 }
.crowd path { transition: stroke 1s }
.cheering path { animation: cheer 0.45s ease-in-out 24 alternate }
.cheering .row-0 { stroke: #ffd23f }
.cheering .row-1 { stroke: #ff5fa2; animation-delay: 0.15s }
.cheering .row-2 { stroke: #4cc9ff; animation-delay: 0.3s }

.apron { fill: #0f0a1c; stroke: #c2185b; stroke-width: 13; stroke-linejoin: round }
.weave { fill: none; stroke: #ff9f1c; stroke-width: 5; stroke-dasharray: 1 1.5 }

.rope { fill: none; stroke-width: 5; stroke-linejoin: round }
.rope-0 { stroke: #e5383b }
.rope-1 { stroke: #ffd23f }
.rope-2 { stroke: #1fae64 }

/* In a trial, the ring is taped off. */
.apron.in-trial { stroke: var(--trial) }
.apron.in-trial + .weave { display: none }
.trial-tape { fill: none; stroke: var(--trial); stroke-width: 6; stroke-dasharray: 7 3; stroke-dashoffset: 3.5 }

.post { fill: var(--cream); stroke: var(--ink); stroke-width: 3 }
.post circle + circle { fill: #c2185b; stroke: none }

@keyframes cheer {
  to { scale: 1.025 }
}
