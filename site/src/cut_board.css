.cut-board { display: flex; height: 44px; margin-top: 18px }
.piece { position: relative; display: flex }
.piece b { position: absolute; inset: 0; display: grid; place-items: center; font: 700 1.2rem var(--font-heading); color: var(--ink) }

.good { background: var(--wood) }
.scrap { background: repeating-linear-gradient(135deg, #e0977499 0 6px, #cf2f2599 6px 9px), var(--wood) }
.sawdust { background: var(--foreground) }
.left { background: var(--wood); opacity: 0.35 }

/* A cut or a trimming may be under a pixel wide, and would be lost. */
.cut-board .sawdust { flex: none; width: 3px }
.piece .scrap { min-width: 3px }

dl { display: grid; grid-template-columns: repeat(4, auto); justify-content: space-between; gap: 8px; margin: 10px 0 14px }
dl div { display: block }
dt { display: flex; align-items: center; gap: 5px; font-size: 0.8rem; color: var(--muted-foreground); white-space: nowrap }
dt i { flex: none; width: 11px; height: 11px; border-radius: 2px }
dd { margin: 0; font: 700 1.25rem var(--font-heading); white-space: nowrap }

.piece-table :global(td.wraps), .piece-table :global(td.wraps p) { white-space: normal }
.piece-table :global(.working) { justify-content: start; padding: 4px 0; background: none }
.displaced { font-size: 0.85rem }
