.crowd path { fill: none; stroke-width: 21; stroke-linecap: round; stroke-dasharray: 0 6.25 }
.row-0 { stroke: #7a4a96; opacity: 0.6 }
.row-1 { stroke: #7a4a96; opacity: 0.35; stroke-dashoffset: 3 }
.row-2 { stroke: #7a4a96; opacity: 0.16 }

.apron { fill: #0f0a1c; stroke: #c2185b; stroke-width: 13; stroke-linejoin: round }
.weave { fill: none; stroke: #ff9f1c; stroke-width: 5; stroke-dasharray: 1 1.5 }

.rope { fill: none; stroke-width: 5; stroke-linejoin: round }
.rope-0 { stroke: #e5383b }
.rope-1 { stroke: #ffd23f }
.rope-2 { stroke: #1fae64 }

.post { fill: var(--cream); stroke: var(--ink); stroke-width: 3 }
.post circle + circle { fill: #c2185b; stroke: none }
