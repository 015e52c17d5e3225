.panel { grid-template-rows: auto auto 1fr }

#tally { color: var(--muted-foreground) }
#tally b { margin-inline-end: 4px; font: 700 2.2rem var(--font-heading); color: var(--foreground) }

.bin { display: grid; align-content: end; gap: 3px; min-height: 7rem; padding: 12px; border: 7px solid var(--pane); border-top: 0; border-radius: 3px 3px 14px 14px; background: var(--bench); color: #c6d0d3 }
.bin:has(p) { place-content: center }

.offcut { display: flex; align-items: center; gap: 8px; font-size: 0.85rem; white-space: nowrap }
.offcut i { flex: none; min-width: 2px; height: 26px; border-radius: 1px; background: repeating-linear-gradient(178deg, var(--wood) 0 7px, #d6ad77 8px, var(--wood) 9px) }
