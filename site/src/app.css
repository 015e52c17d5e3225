.masthead { display: flex; align-items: center; gap: 10px }
h1 { font-size: 1.45rem; font-weight: 700; text-transform: uppercase; letter-spacing: 0.02em }

.masthead dl { display: flex; gap: 24px; margin: 0 0 0 auto; text-align: end; line-height: 1.15; white-space: nowrap }
.masthead dl div { display: block }
.masthead dt { font-size: 0.75rem; color: var(--muted-foreground) }
.masthead dd { margin: 0; font: 700 1.2rem var(--font-heading) }

.cleared { display: flex; align-items: center; gap: 16px; padding: 14px 24px; border-radius: 14px; background: var(--tape); color: var(--ink) }
.cleared :global(svg) { flex: none; width: 44px; height: 44px }
.cleared h2 { font: 700 1.5rem var(--font-heading); text-transform: uppercase }

.panels { display: grid; grid-template-columns: repeat(auto-fit, minmax(min(20rem, 100%), 1fr)); gap: inherit }
.colophon { display: flex; align-items: center; justify-content: space-between; gap: 16px; font-size: 0.9rem }

.job { overflow: hidden; border-radius: 14px; background: var(--card); box-shadow: 0 0 0 1px var(--border), 0 8px 24px -14px #0006 }
.job > header { display: grid; gap: 2px; padding: 14px 24px 16px }
.job > footer { padding: 16px 24px }
.job h2 { font-size: 2rem; font-weight: 700; line-height: 1.15; letter-spacing: 0 }

.eyebrow { display: flex; flex-wrap: wrap; align-items: center; gap: 4px 10px; min-height: 24px; font-size: 0.85rem; font-weight: 600; color: var(--muted-foreground) }
.badge.labeled { background: var(--masking-tape); color: #fff }

@media (max-width: 600px) {
  .masthead, .colophon { padding-inline: 16px }
  .masthead dl { gap: 14px }
  .cleared { border-radius: 0 }
  h1 { font-size: 1.05rem; line-height: 1.1 }
  .job { border-radius: 0 }
  .job > header { padding: 10px 16px 12px }
  .job > footer { padding: 14px 16px }
  .job h2 { font-size: 1.55rem }
}
