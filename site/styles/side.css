aside { position: sticky; top: 0; height: 100dvh; overflow-y: auto; padding: 14px 16px 64px; border-left: 1px solid var(--border); background: var(--card) }
aside > header { display: flex; align-items: center; justify-content: space-between; gap: 8px; margin-bottom: 10px }
aside h2 { margin: 0; font-size: 15px; overflow-wrap: anywhere }

.incidents { display: grid; gap: 5px; margin-bottom: 14px }

.services ul { margin: 0; padding: 0 }
.services li { display: grid; grid-template-columns: minmax(0, 1fr) auto; align-items: center; gap: 0 8px; margin: 0; padding: 3px 0 }
.services .name { overflow-wrap: anywhere; line-height: 1.2 }

.health { display: flex; padding: 2px; border-radius: 7px; background: var(--muted) }
.health button { flex: auto; min-height: 24px; height: auto; padding: 0 8px; border: 0; border-radius: 5px; box-shadow: none; background: none; color: var(--muted-foreground); font-size: 12px }
.health button[aria-pressed="true"] { background: #c9302c; color: white }
.health .healthy[aria-pressed="true"] { background: var(--card); color: var(--primary-text); box-shadow: 0 0 0 1px var(--border) }

.slowdown { grid-column: 1 / -1; display: grid; grid-template-columns: 1fr 36px; align-items: center; text-align: right; font-weight: 600 }
.slowdown input { grid-column: 1; --primary: #c9302c }

.fields { display: grid; grid-template-columns: repeat(2, minmax(0, 1fr)); gap: 10px; margin-top: 14px }
.fields.work { grid-template-columns: minmax(0, 4fr) minmax(0, 5fr); align-items: end }
.fields > :is(h3, .whole, .health) { grid-column: 1 / -1 }
.fields h3, .attempts-title { margin: 0; padding-top: 12px; border-top: 1px solid var(--border); font-size: 13px }
.fields label { gap: 3px; font-size: 12px }
.fields :is(input:not([type="checkbox"]), select) { width: 100%; min-width: 0 }

.fit { margin: 12px 0 0; padding: 8px 10px; border-radius: 6px; background: var(--muted); font-size: 12.5px }
.fit.short { background: color-mix(in srgb, var(--late) 20%, transparent) }

/* The list takes the room that the fields leave, and scrolls within that. */
aside.inspector { display: flex; flex-direction: column }
.inspector > * { flex: none }
.attempts-title { margin: 14px 0 6px }
.inspector .attempts { flex: 1 0 135px; min-height: 0; overflow-y: auto; scroll-margin-bottom: 8px; border-radius: 4px; font-size: 12.5px }
.attempts ol { margin: 0; padding: 0 4px 0 28px }
.attempts :is(li, p) { margin: 0 0 5px }
.attempts li::marker { color: var(--muted-foreground) }

.arrange { display: flex; gap: 6px; margin-top: 6px }
.arrange button:not(.icon) { flex: auto }
