svg { display: block; width: 100%; border-radius: 8px 8px 0 0; background: var(--pane) }

.caption { font-size: 12px; font-weight: 600; fill: #c6d0d3 }
.board { fill: var(--wood) }
.grain { fill: none; stroke: var(--grain); stroke-width: 1.3; opacity: 0.45 }
.pencil-line { fill: none; stroke: #33302c; stroke-width: 1.8; stroke-linejoin: round }
.pencil-wood { fill: #fbeed6; stroke: #0004 }
.pencil-lead { fill: #33302c }
.pencil-paint { fill: #e2571e; stroke: #0004 }
.kerf { fill: var(--bench); opacity: 0.85 }
