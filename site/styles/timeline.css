/* Rows are indented from the left, so the columns line up by having fixed widths on the right. */
.timeline { container-type: inline-size; border: 1px solid var(--border); border-radius: var(--radius); background: var(--card); overflow: clip }
.timeline .heading { position: sticky; top: 0; z-index: 2; padding-left: 14px; border-bottom: 1px solid var(--border); background: var(--card) }
.timeline [role="treeitem"] { height: auto; padding-block: 0; padding-right: 0; border-radius: 0 }

.line { display: grid; grid-template-columns: minmax(0, 1fr) auto minmax(64px, auto) max(300px, 100cqw - 530px); align-items: center; flex: 1; min-width: 0; min-height: 27px; white-space: nowrap }
.line.axis { font-size: 12px; color: var(--muted-foreground) }
.about { display: flex; align-items: center; gap: 6px; overflow: hidden }
.about .name { overflow: hidden; text-overflow: ellipsis; font-weight: 500 }
.about .service { flex-shrink: 1000; overflow: hidden; text-overflow: ellipsis; font-size: 12px; color: var(--muted-foreground) }
.limit { display: flex; align-items: center; gap: 4px; padding-left: 8px; font-size: 12px; color: var(--muted-foreground); font-variant-numeric: tabular-nums }
.count { padding: 0 8px; text-align: right; font-size: 12px; color: var(--muted-foreground) }
.count b { padding: 1px 7px; border-radius: 9px; font-weight: 400 }
.count.many b { background: color-mix(in srgb, var(--late) 26%, transparent); color: var(--foreground); font-weight: 700 }

.tag { flex: none; padding: 0 6px; border-radius: 4px; background: var(--muted); color: var(--muted-foreground); font-size: 11px; line-height: 17px; white-space: nowrap }
.tag.need { background: color-mix(in srgb, var(--spare) 14%, transparent); color: light-dark(#1a5cb0, #9cc6fa) }
.tag.fault { background: #c9302c; color: white; font-weight: 600 }
.tag.short { background: color-mix(in srgb, var(--late) 26%, transparent); color: var(--foreground) }

.strip { position: relative; display: flex; align-items: center; align-self: stretch; padding: 5px 0; overflow: hidden }
.strip > .gridline, .strip > .afterward, .strip > .deadline { position: absolute; top: 0; bottom: 0 }
.gridline { border-left: 1px solid color-mix(in srgb, var(--border) 65%, transparent) }
.afterward { right: 0; border-left: 1px solid var(--muted-foreground); background: color-mix(in srgb, var(--foreground) 5%, transparent) }
.deadline { border-left: 2px dashed var(--bad) }
.tick { position: absolute; padding-left: 3px; font-size: 11px; border-left: 1px solid var(--border) }
.remark { position: absolute; left: 8px; font-size: 11px; font-style: italic; color: var(--muted-foreground) }
.remark.capped { inset: auto 2px 2px auto; padding: 0 4px; border-radius: 4px; background: var(--card) }

.lanes { position: relative; flex: 1; height: 14px }
.lane { position: absolute; left: 0; right: 0; pointer-events: none }
.piece { position: absolute; top: 0; height: max(1px, 100% - 1px); min-width: 2px; border-radius: 2px; pointer-events: auto }
.piece:hover { outline: 1px solid var(--foreground); z-index: 1 }
@media (prefers-reduced-motion: no-preference) {
  .piece, .afterward { transition: left 0.25s, width 0.25s }
}

i.answered, i.complete { background: var(--good) }
i.timed_out, i.gave_up { background: var(--late) }
i.failed, i.refused, i.error { background: var(--bad) }
i.fallback, i.partial { background: var(--spare) }
i.abandoned { background: repeating-linear-gradient(120deg, var(--waste) 0 2px, color-mix(in srgb, var(--waste) 35%, var(--card)) 2px 5px) }
i.pause { background: linear-gradient(var(--muted-foreground) 0 0) center / 100% 1px no-repeat }

.legend { flex: 1; display: flex; flex-wrap: wrap; gap: 2px 14px; margin: 0; padding: 0; font-size: 12px; color: var(--muted-foreground) }
.legend li { display: flex; align-items: center; gap: 6px; margin: 0 }
.legend i { width: 16px; height: 10px; border-radius: 2px }
.legend i.deadline { width: 0; height: 14px; border-radius: 0 }

.too-short { display: flex; color: light-dark(#b45309, var(--late)) }
.lock { display: inline-flex; color: var(--foreground) }
