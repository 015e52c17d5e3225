.knob { fill: #33302c }
.knob:not(.handle) circle { stroke: #c6d0d3 }
.knob text { font: 700 15px var(--font-heading); text-anchor: middle; fill: #fff; stroke: none }
.handle { fill: #e2571e; stroke: #e2571e }
.arrows { fill: none; stroke: #fff; stroke-linecap: round; stroke-linejoin: round }
