.hatch { fill: var(--wrong); opacity: 0.3 }

.right { color: var(--right) }
.wrong { color: var(--wrong) }

.flag path { stroke: currentColor; stroke-width: 3 }
.flag rect { fill: currentColor }
.flag text { font: 700 16px var(--font-heading); text-anchor: middle; fill: #fff }

@media (prefers-reduced-motion: no-preference) {
  .flag { animation: drop 0.35s ease-out }
}

@keyframes drop {
  from { opacity: 0; translate: 0 -30px }
}
