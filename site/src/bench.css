.bench { background: var(--bench); user-select: none; -webkit-user-select: none }
.closeups { display: grid; grid-template-columns: 22% 76%; justify-content: space-between }

.marking { cursor: ew-resize; touch-action: pan-y pinch-zoom }
.marking :global(#start) { cursor: default }
.bench:focus-visible { outline-offset: -2px }
