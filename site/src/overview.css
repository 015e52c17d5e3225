svg { display: block; width: 100% }

.board { fill: var(--wood) }
.blade { fill: var(--tape) }
.hook { fill: #c3cacd }
.inch { stroke: var(--ink) }
.case { fill: var(--tape); stroke: #0e1112; stroke-width: 4 }
.hub { fill: var(--ink) }

text { font: 700 12px var(--font-heading); text-anchor: middle; fill: var(--ink) }
.foot { fill: var(--tape-red) }

.beam { fill: var(--pane); opacity: 0.5 }
.frame { fill: #fff1; stroke: #fff9; stroke-width: 1.2 }

.kerf { fill: var(--bench) }
.kerf.counted, .count { fill: var(--masking-tape) }
.count text { fill: #fff }

.line { stroke: #33302c; stroke-width: 1.5 }
