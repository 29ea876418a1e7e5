@import "stet/look";
@import "./styles/reports.css";
@import "./styles/side.css";
@import "./styles/summary.css";
@import "./styles/timeline.css";
@import "./styles/narrow.css";

@palette { color: #0f766e; gray: cool }

:root {
  --font-size: 14px;
  --radius: 8px;
  --good: light-dark(#1a9c86, #35c2a9);
  --late: light-dark(#eda223, #f0b13f);
  --bad: light-dark(#d9403c, #f2706a);
  --waste: light-dark(#8b52d9, #b48cf2);
  --spare: light-dark(#2f7de1, #6aa9f7);
}

.app { display: grid; grid-template-columns: minmax(0, 1fr) 320px; grid-template-rows: auto 1fr; min-height: 100dvh }
main { display: grid; gap: 14px; grid-template-columns: minmax(0, 1fr); align-content: start; padding: 16px 24px 48px }

.top { grid-column: 1 / -1; display: flex; align-items: center; gap: 4px; padding: 8px 16px 8px 24px; border-bottom: 1px solid var(--border) }
.top h1 { display: flex; align-items: center; gap: 10px; margin: 0 auto 0 0; font-size: 17px }
.top h1 svg { flex: none; box-sizing: content-box; padding: 5px; border-radius: 7px; background: var(--primary); color: var(--primary-foreground) }
.tagline { flex: 1; margin: 0 0 0 12px; font-size: 13px; color: var(--muted-foreground) }

label.inline { display: flex; align-items: center; gap: 8px; white-space: nowrap }
.tools { margin-bottom: 10px }
label.inline input { width: 96px }
.toast, .alert { overflow-wrap: anywhere }
.hint { margin: 10px 0 0; font-size: 12px; color: var(--muted-foreground) }

.switcher { display: flex; flex-wrap: wrap; align-items: center; gap: 8px 16px }
.switcher [role="tablist"] { flex: auto; margin: 0 }
[role="tabpanel"] { display: block; margin: 0; padding: 0 }

:is(.incidents, .remedies) button { display: grid; justify-content: start; gap: 0; height: auto; padding: 5px 10px; border: 1px solid var(--border); background: none; text-align: left; white-space: normal; font-size: 13px; line-height: 1.3 }
:is(.incidents, .remedies) button:hover { background: var(--muted) }
:is(.incidents, .remedies) button[aria-pressed="true"] { border-color: var(--primary); background: color-mix(in srgb, var(--primary) 9%, var(--card)) }
:is(.incidents, .remedies) small { font-size: 11.5px; font-weight: 400; color: var(--muted-foreground) }

dialog.help { width: min(600px, 100vw - 24px) }
.help h2 { outline: none }
.help ul { display: grid; gap: 6px; padding-left: 18px }

dialog.replace { width: min(560px, 100vw - 24px) }
.replace footer button { flex: auto }
