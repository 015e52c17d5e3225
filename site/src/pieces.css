.pieces { display: grid; grid-template-columns: repeat(auto-fit, minmax(5.2rem, 1fr)); gap: 6px; padding: 0 24px 14px; border: 0; box-shadow: none; overflow: visible }
.pieces :global([role=tab]) { display: grid; justify-content: center; justify-items: center; gap: 0; height: auto; margin: 0; padding: 6px 2px; border: 1px solid var(--border); border-radius: var(--radius); box-shadow: none; line-height: 1.2; color: var(--foreground) }

/* The piece whose line he's setting has the pencil's color. */
.pieces :global([aria-selected=true]) { border-color: transparent; background: #c2440f; color: #fff }

small { display: flex; align-items: center; gap: 4px; font-size: 0.8rem; color: inherit }
b { font-size: 1.35rem; white-space: nowrap }

.on-bench { margin: 0; padding: 0 }

@media (max-width: 600px) {
  .pieces { gap: 4px; padding: 0 8px 10px }
  b { font-size: 0.95rem }
}
