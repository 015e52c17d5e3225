ul { margin: 0; padding: 0; list-style: none }
li { display: flex; align-items: center; gap: 8px; margin: 0; padding-block: 7px; border-bottom: 1px solid var(--border) }
.mastered { color: var(--success); font-weight: 600 }

.standing { display: flex; align-items: center; gap: 4px; margin-inline-start: auto; font-size: 0.85rem; white-space: nowrap }
li:not(.mastered) .standing { color: var(--muted-foreground) }

/* A notch that's still to earn is an empty outline, and one that's earned is a notched block. */
.notches { display: flex; flex: none; gap: 5px }
i { box-sizing: border-box; width: 26px; height: 20px; border: 1.5px dashed var(--muted-foreground); border-radius: 3px; opacity: 0.6 }
.earned { border: 0; opacity: 1; background: var(--grain); clip-path: polygon(0 0, 27% 0, 50% 50%, 73% 0, 100% 0, 100% 100%, 0 100%) }
.mastered .earned { background: var(--success-mark) }

p { font-size: 0.85rem }
