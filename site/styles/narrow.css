/* Without room for a side panel, it becomes a dock, so that the timeline stays in sight above it. */
@media (max-width: 1000px) {
  :root { scroll-padding-bottom: 42dvh }
  .tagline { display: none }
  body .app { grid-template-columns: minmax(0, 1fr) }
  .app main { padding: 12px 12px 44dvh }
  .app aside { position: fixed; inset: auto 0 0; z-index: 3; height: 24dvh; padding: 8px 12px 16px; border-left: 0; border-radius: 14px 14px 0 0; box-shadow: 0 -2px 14px #0003 }
  .app aside.inspector { height: 42dvh }
  .app aside > header { margin-bottom: 4px }
  .app .incidents { display: flex; margin-bottom: 6px; overflow-x: auto }
  .app .incidents button { flex: none }
}

@media (max-width: 640px) {
  .app .top { gap: 0; padding: 6px 6px 6px 12px }
  .app .top h1 { font-size: 14px; line-height: 1.15 }
  .top button { flex: none; width: 34px; padding: 0 }
  .verdict h2 { font-size: 17px; line-height: 1.3 }
  .app .legend { gap: 0 8px; font-size: 10.5px }
  .app .switcher [role="tablist"] { justify-content: space-between; gap: 8px }
  .tools select { width: 124px }
  .app :is(.budget, .load, .weak) tbody :is(td, th) { padding-block: 0 }
  .costs { gap: 8px 14px }
  .costs dd { font-size: 11px }
  .costs dd:first-of-type { font-size: 19px }
}

/* A narrow timeline draws each call's attempts under its name. */
@container (max-width: 760px) {
  .timeline .line { grid-template-columns: minmax(0, 1fr) auto auto; padding-top: 4px }
  .timeline .strip { grid-column: 1 / -1; justify-self: end; width: calc(100cqw - 14px); min-height: 20px }
  .timeline .about { flex-wrap: wrap; row-gap: 0 }
  .timeline .tree-text { min-width: 0; overflow: visible }
  .timeline .tree-arrow { align-self: start; height: 26px }
}
