.strip { color: #fff; font: 700 20px var(--font-heading); text-anchor: middle }
.for-sixteenths, .for-saw { font-size: 14px }
.narrow.for-whole_inch { font-size: 13px }
.narrow:is(.for-counting, .for-sixteenths, .for-saw) { font-size: 10.5px }

.masking-tape { fill: var(--masking-tape) }
.guide { stroke: var(--masking-tape); stroke-width: 5; opacity: 0.45 }

.label text { fill: currentColor }
.label path { stroke: currentColor }
.pointed { color: #ffe973 }
.note { font-size: 15px }
.narrow:is(.for-sixteenths, .for-saw) .note { font-size: 11px }
