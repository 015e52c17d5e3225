.panel { grid-template-rows: auto auto 1fr }

#tally { color: var(--muted-foreground) }
#tally b { margin-inline-end: 4px; font: 700 2.2rem var(--font-heading); color: var(--foreground) }

/* The padding keeps what's in the bin inside the drawing of it. */
.bin { position: relative; isolation: isolate; display: grid; align-content: end; gap: 2px; place-self: center; box-sizing: border-box; width: 280px; height: 163px; padding: 14px 33px 25px }
.bin p { margin-bottom: 2.2rem; text-align: center; font-size: 0.9rem; color: var(--muted-foreground) }

svg { position: absolute; inset: 0; z-index: -1; color: #75868a }
.sides { fill: currentColor; fill-opacity: 0.08; stroke: currentColor; stroke-width: 4 }
.rib { stroke: currentColor; stroke-width: 2; opacity: 0.16 }
.rim { fill: currentColor }
.wheel { fill: var(--card); stroke: currentColor; stroke-width: 6 }

.offcut { display: flex; align-items: center; gap: 6px; height: 17px; font-size: 0.8rem; white-space: nowrap }
.offcut i { flex: none; min-width: 4px; height: 100%; border-radius: 1px; box-shadow: inset 0 0 0 1px var(--grain); background: repeating-linear-gradient(178deg, var(--wood) 0 7px, #d6ad77 8px, var(--wood) 9px) }
