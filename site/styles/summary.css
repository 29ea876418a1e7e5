.outcome-complete { --tone: var(--good) }
.outcome-partial { --tone: var(--spare) }
.outcome-error { --tone: var(--bad) }
.outcome-gave_up { --tone: var(--late) }

.summary {
  display: flex; flex-wrap: wrap; align-items: center; gap: 14px 24px; min-height: 108px; padding: 14px 18px;
  border: 1px solid color-mix(in srgb, var(--tone) 35%, var(--border)); border-radius: var(--radius);
  background: color-mix(in srgb, var(--tone) 6%, var(--card));
}

.verdict { display: flex; flex: 1 1 440px; gap: 12px; min-width: 0; overflow-wrap: anywhere }
.verdict > svg { flex: none; width: 28px; height: 28px; color: var(--tone) }
.verdict h2 { margin: 0 0 4px; font-size: 20px; line-height: 28px }
.trail, .missing { margin: 0; padding: 0; font-size: 13px }
.trail { display: flex; flex-wrap: wrap; list-style: none; color: var(--muted-foreground) }
.trail li { margin: 0 }
.trail b { font-weight: 500; color: var(--foreground) }
.trail li:not(:last-child)::after { content: "›"; margin: 0 7px }

.costs { display: flex; flex-wrap: wrap; gap: 8px 24px; margin: 0 }
.costs dt, .costs dd { margin: 0; font-size: 12px; color: var(--muted-foreground) }
.costs dd:first-of-type { font-size: 24px; font-weight: 650; line-height: 1.25; color: var(--foreground) }
.costs .wasteful dd:first-of-type { color: var(--waste) }
