.panel { --background: var(--card) }

h2 button { display: flex; align-items: center; justify-content: space-between; width: 100%; font: inherit; text-transform: inherit; letter-spacing: inherit }
