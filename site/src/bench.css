.bench { background: var(--bench); user-select: none; -webkit-user-select: none }
.closeups { display: grid; grid-template-columns: 22% 76%; justify-content: space-between }
