.panel :global(td.finding), .panel :global(td.finding *) { white-space: normal }

h2 button { display: flex; align-items: center; justify-content: space-between; width: 100%; font: inherit; text-transform: inherit; letter-spacing: inherit }
