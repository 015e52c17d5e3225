.bench { background: var(--bench); user-select: none; -webkit-user-select: none }
.bench:focus-visible { outline-offset: -2px }

.marking { cursor: ew-resize; touch-action: pan-y pinch-zoom }
.marking :global(#start) { cursor: default }
