@import "stet/look";

@palette { color: #c98a00; gray: warm; buttons: ink }

:root {
  --radius: 10px;
  --font-size: 1rem;
  --font-heading: "Avenir Next Condensed", "Roboto Condensed", "Arial Narrow", "Liberation Sans Narrow", sans-serif-condensed, sans-serif;

  /* The things on the bench look the same by day and by night. */
  --bench: #1b2123;
  --pane: #3a4649;
  --tape: #fbd128;
  --ink: #1c1913;
  --tape-red: #b8201a;
  --wood: #e8c594;
  --grain: #b98a52;
  --masking-tape: #1d66c4;
  --right: #187a3e;
  --wrong: #cf2f25;
}

html, body { background: light-dark(#f4efe4, #151412) }

/* The widths here have to agree with Panes.new in lens.stet. */
main {
  display: grid;
  grid-template-columns: minmax(0, 1fr);
  gap: 16px;
  max-width: 1072px;
  margin-inline: auto;
  padding: 16px 16px 48px;
}

h1, h2, h3, p { margin: 0 }

/* A page scrolls by whole pixels, which could shave an edge off what it brings into view. */
#bench, #end, #headline { scroll-margin-block: 1px }

.job button.primary { min-height: 46px; padding-inline: 22px; font-weight: 600 }

.panel { display: grid; grid-template-columns: minmax(0, 1fr); align-content: start; gap: 10px; padding: 18px 24px; border-radius: 14px; background: var(--card); box-shadow: 0 0 0 1px var(--border) }
.panel h2 { font: 700 1.1rem var(--font-heading); text-transform: uppercase; letter-spacing: 0.04em }

@media (max-width: 600px) {
  main { gap: 12px; padding: 12px 0 32px }
  .panel { padding: 16px; border-radius: 0 }
}
