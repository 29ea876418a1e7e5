.timeouts-intro, .load-intro { display: flex; flex-wrap: wrap; align-items: center; gap: 8px 24px; margin-bottom: 12px }

.findings { flex: 1 1 320px }
.findings h3 { margin: 0; font-size: 15px }
.findings p { margin: 2px 0 0; max-width: none; font-size: 13px; color: var(--muted-foreground) }

.advice { display: flex; flex-wrap: wrap; gap: 12px; margin-bottom: 14px }
.advice section { flex: 1 1 260px; min-width: 0; padding: 14px 16px; border: 1px solid var(--border); border-radius: var(--radius); background: var(--card) }
.advice h3 { margin: 0; font-size: 15px }
.advice p { margin: 6px 0 0; font-size: 13px }
.decision { display: flex; flex-wrap: wrap; align-items: center; gap: 6px 12px; margin-top: 10px }
.advice .weakened { flex: 1 1 180px; margin: 0; font-weight: 600 }
.remedies button { width: 100%; margin-top: 6px }
.advice .offer { flex: 2 1 320px; border-color: var(--primary) }
.advice .conflict { flex: 2 1 320px; border-color: var(--bad); background: color-mix(in srgb, var(--bad) 6%, var(--card)) }

.short-locks { margin: 4px 0 0; padding-left: 18px; font-size: 13px; overflow-wrap: anywhere }
.short-locks li { margin: 3px 0 }
.spending { margin: 8px 0 0; padding: 0; font-size: 13px }
.spending li { display: flex; justify-content: space-between; gap: 8px; margin: 3px 0 }

:is(.budget, .load, .weak) { margin: 0; border: 1px solid var(--border); border-radius: var(--radius); background: var(--card) }
:is(.budget, .load, .weak) tr:not(:hover) > * { background: var(--card) }
:is(.budget, .load, .weak) tbody :is(td, th) { height: auto; padding-block: 5px; font-size: 13px }
:is(.budget, .spending) .lock { margin-right: 4px; vertical-align: -2px }
.budget .link { color: inherit; text-decoration: none }
.budget .link:hover { text-decoration: underline }

.gauge { display: inline-flex; align-items: center; gap: 8px; font-variant-numeric: tabular-nums; white-space: nowrap }
.gauge .track { width: 64px; height: 8px; border-radius: 4px; background: color-mix(in srgb, var(--foreground) 9%, transparent); overflow: hidden }
.gauge i { display: block; height: 100%; background: var(--good) }
.gauge.over { font-weight: 600 }
.gauge.over i { background: var(--bad) }

.load-intro p { flex: 1 1 320px; margin: 0; max-width: none; font-size: 13px; color: var(--muted-foreground) }
.assumption { max-width: none; margin: 0 0 12px; font-size: 13px }
.proposed { color: var(--primary-text); font-weight: 600; white-space: nowrap }
.proposed:is(.rise, .worse) { color: light-dark(#b91c1c, var(--bad)) }
.proposed svg { display: inline; width: 13px; height: 13px; margin-left: 3px; vertical-align: -2px; stroke-width: 3 }
.proposed.rise svg { border-radius: 3px; background: light-dark(#b91c1c, var(--bad)); color: var(--card) }

.weak-intro { margin: 0 0 12px; max-width: none; font-size: 13px; color: var(--muted-foreground) }
.weak table :is(td, th) { text-align: left; white-space: normal; overflow-wrap: anywhere }
.weak .proposed { white-space: normal }
.proposed .tag { background: none; color: inherit; box-shadow: inset 0 0 0 1px }
.proposed.worse .tag { background: light-dark(#b91c1c, var(--bad)); color: var(--card); box-shadow: none }
