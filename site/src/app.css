.masthead { display: flex; align-items: center; gap: 10px }
h1 { font-size: 1.45rem; font-weight: 700; text-transform: uppercase; letter-spacing: 0.02em }

.job { overflow: hidden; border-radius: 14px; background: var(--card); box-shadow: 0 0 0 1px var(--border), 0 8px 24px -14px #0006 }
.job > header { display: grid; gap: 2px; padding: 14px 24px 16px }
.job > footer { padding: 16px 24px }
.job h2 { font-size: 2rem; font-weight: 700; line-height: 1.15; letter-spacing: 0 }

.eyebrow { display: flex; align-items: center; gap: 10px; min-height: 24px; font-size: 0.85rem; font-weight: 600; color: var(--muted-foreground) }
.badge.labeled { background: var(--masking-tape); color: #fff }

@media (max-width: 600px) {
  .masthead { padding-inline: 16px }
  h1 { font-size: 1.05rem; line-height: 1.1 }
  .job { border-radius: 0 }
  .job > header { padding: 10px 16px 12px }
  .job > footer { padding: 14px 16px }
  .job h2 { font-size: 1.55rem }
}
