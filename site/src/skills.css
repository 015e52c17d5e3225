ul { margin: 0; padding: 0; list-style: none }
li { display: flex; align-items: center; gap: 8px; margin: 0; padding-block: 7px; border-bottom: 1px solid var(--border) }
.mastered { color: var(--success); font-weight: 600 }

/* Each skill has a tally stick, and a notch is cut out of its top edge. */
.notches { display: flex; gap: 12px; height: 20px; margin-inline-start: auto; padding-inline: 14px; border-radius: 3px; background: var(--wood); box-shadow: inset 0 -3px #0002 }
.mastered .notches { background: var(--success-mark) }
i { width: 18px; height: 14px; clip-path: polygon(46% 0, 54% 0, 54% 50%, 46% 50%); background: var(--grain); transition: clip-path 0.3s }
.earned { clip-path: polygon(0 0, 100% 0, 50% 100%, 50% 100%); background: var(--card) }

p { font-size: 0.85rem }
