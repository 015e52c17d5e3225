.verdict { --tone: var(--success); display: flex; flex-wrap: wrap; align-items: center; gap: 14px 32px }
.verdict.missed { --tone: var(--destructive) }

#finding { display: grid; flex: 1 1 18rem; gap: 4px }
h3 { display: flex; align-items: center; gap: 8px; font-size: 1.35rem; font-weight: 700; color: var(--tone) }

.onward { display: flex; flex-wrap: wrap; align-items: center; gap: 12px 20px }
.missed .onward { flex-direction: column; align-items: end; margin-inline-start: auto }

.choices { display: flex; flex-wrap: wrap; gap: 8px }
.choices button { flex: 1 1 auto; min-height: 46px }

.working { display: flex; flex-wrap: wrap; justify-content: center; gap: 4px 10px; padding: 8px 14px; border-radius: var(--radius); background: var(--muted) }
.step { display: flex; gap: inherit }
.term { display: grid; justify-items: center; line-height: 1.25; white-space: nowrap }
.term b, .sign { font-size: 1.15rem; line-height: 1.25 }
.term small { font-size: 0.75rem; color: var(--muted-foreground) }

@media (max-width: 600px) {
  .verdict .onward { flex: 1; flex-flow: column; align-items: stretch }
  .working { column-gap: 6px; padding-inline: 6px }
}
