.strip { color: #fff; font-family: var(--font-heading); font-weight: 700; text-anchor: middle }

.masking-tape { fill: var(--masking-tape) }
.guide { stroke: var(--masking-tape); stroke-width: 5; opacity: 0.45 }

.label text { fill: currentColor }
.label path { stroke: currentColor }
.pointed { color: #ffe973 }
