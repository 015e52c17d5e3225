.blade { fill: var(--tape) }
.shine { fill: #fff; opacity: 0.16 }
.shadow { fill: #000; opacity: 0.3 }

.tick { stroke: var(--ink); stroke-width: 1.5 }
.tick.whole { stroke-width: 3 }

text { font-family: var(--font-heading); font-weight: 700; dominant-baseline: central }
.numeral { font-size: 34px; text-anchor: middle; fill: var(--ink) }
.feet { font-size: 17px; text-anchor: end }
.feet.after { text-anchor: start }
.foot, .feet { fill: var(--tape-red) }

.hook { fill: #c3cacd; stroke: #6d777b }
.rivet { fill: #7f898d }
