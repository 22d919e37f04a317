@import "stet/look";

/* Blackboard green on warm paper, with the serif headings of a journal. */
@palette { color: #1f5c4a; gray: warm }

:root {
  --font-heading: "Iowan Old Style", Charter, "Palatino Linotype", Georgia, "Liberation Serif", serif;
  --radius: 8px;
}

/* The frame */
.brand { font-family: var(--font-heading); font-size: 1.15rem }
.account { --gap: 0.25rem; flex-wrap: nowrap }
.account a { text-decoration: none }
h1 { font-size: 2rem }
h2 { font-family: var(--font-heading); font-size: 1.4rem }
.flow section:not(.card) { padding-top: 0.75rem; border-top: 0 }

/* The links wouldn't otherwise fit in a tablet's bar. */
@media (48rem <= width < 66rem) {
  .shell > header nav svg { display: none }
}
@media (48rem <= width < 56rem) {
  .brand { font-size: 0 }
  .brand svg { font-size: 1.15rem }
}

.subnav { display: flex; flex-wrap: wrap; gap: 0 1.5rem; border-bottom: 1px solid var(--border) }
.subnav a { padding-block: 0.5rem; color: var(--muted-foreground); font-weight: 500; text-decoration: none; white-space: nowrap }
.subnav a:hover { color: var(--foreground) }
.subnav a[aria-current] { color: var(--primary-text); box-shadow: inset 0 -2px var(--primary-text) }

.form-card { max-width: 36rem }
.top-aligned { align-items: start }
.fields { display: grid; grid-template-columns: repeat(auto-fit, minmax(8.5rem, 1fr)); gap: 1rem }

/* A blackboard with a faint grid, which is the same in light and dark. */
.blackboard {
  display: grid;
  gap: 0.75rem;
  padding: clamp(1.25rem, 5vw, 3rem);
  border-radius: calc(var(--radius) * 1.5);
  background:
    linear-gradient(#ffffff0d 1px, transparent 1px) 0 0 / 100% 2rem,
    linear-gradient(90deg, #ffffff0d 1px, transparent 1px) 0 0 / 2rem 100%,
    radial-gradient(circle at 85% 0, #2a6a57, #16392f 70%);
  color: #f4f1e6;
  overflow-wrap: anywhere;
}
.blackboard h1 { font-size: clamp(1.8rem, 5vw, 2.9rem); line-height: 1.1 }
.blackboard .row { --gap: 0.25rem 1.5rem; color: #f0dc9c }
.blackboard .row > span { display: flex; align-items: center; gap: 0.4rem }
.blackboard .notice { max-width: 44rem; white-space: pre-line }

.next-step { justify-items: start }
.next-step .button { align-self: start }
.promises { padding: 0.5rem; border: 0; color: var(--muted-foreground) }
.promises p { display: flex; gap: 0.75rem }
.promises svg { flex: none; margin-top: 0.2rem; color: var(--primary-text) }

/* Stages */
.steps { display: flex; gap: 0.75rem; padding: 0.5rem 0; list-style: none; color: var(--muted-foreground) }
.steps li { display: flex; flex: auto; align-items: center; gap: 0.5rem; margin: 0; white-space: nowrap }
.steps li:last-child { flex: none }
.steps li:not(:last-child)::after { content: ""; flex: 1; height: 1px; background: var(--border) }
.step-mark { display: grid; place-items: center; flex: none; width: 1.75rem; height: 1.75rem; border: 1px solid var(--border); border-radius: 50%; font-size: 0.85rem }
.steps .done .step-mark { border-color: transparent; background: var(--selected); color: var(--primary-text) }
.steps [aria-current] { color: var(--foreground); font-weight: 600 }
.steps [aria-current] .step-mark { border-color: transparent; background: var(--primary); color: var(--primary-foreground) }
@media (width < 48rem) {
  .steps { gap: 0.25rem }
  .steps li:not([aria-current]) .step-title { display: none }
}

/* Slots */
.day-chips { display: grid; gap: 0.5rem }
.day-chips h3, .session-form h3 { font-family: var(--font-sans); font-size: 0.9rem }
.chips { display: flex; flex-wrap: wrap; gap: 0.5rem; margin: 0; padding: 0; list-style: none }
.slot-chip { display: flex; align-items: center; margin: 0; padding-inline-start: 0.75rem; border-radius: var(--radius); background: var(--secondary); font-variant-numeric: tabular-nums }
.away-chip { font-variant-numeric: tabular-nums }
.away-chip svg { color: var(--success) }
.away-chip[aria-pressed=true] { border-color: transparent; background: var(--destructive-soft); color: var(--destructive) }
.away-chip[aria-pressed=true] svg { color: inherit }
.away-chip[aria-pressed=true] span { text-decoration: line-through }
.stretch { display: flex; align-items: center; gap: 0.75rem; margin: 0; padding: 0.25rem; padding-inline-start: 0.75rem; border-radius: var(--radius); background: var(--destructive-soft); color: var(--destructive); font-variant-numeric: tabular-nums }
.stretch button { border-color: var(--border); background: var(--background) }
.session-form { max-width: none; padding-top: 1rem; border-top: 1px solid var(--border) }
.shift-dialog { width: 32rem; font-variant-numeric: tabular-nums }

/* Talks */
.talk-list { display: grid; gap: 0.5rem; padding: 0; list-style: none }
.talk-list:empty { display: none }
.talk-list > li { display: flex; align-items: start; gap: 0.75rem 1.5rem; margin: 0; padding: 0.85rem 1.1rem }
.talk > *, .stop > * { max-width: none; margin: 0 }
.talk { display: grid; flex: 1; gap: 0.25rem; min-width: 0; overflow-wrap: anywhere }
.talk h3 { font-family: var(--font-heading); font-size: 1.2rem; line-height: 1.25 }
.talk details { padding: 0; border: 0 }
.talk summary { width: fit-content; min-height: 0; padding: 0.1rem 0; color: var(--primary-text); font-weight: 400 }
.byline { display: flex; flex-wrap: wrap; align-items: center; gap: 0.25rem 0.75rem; color: var(--muted-foreground) }
.abstract { max-width: 46rem; white-space: pre-line }
.tools { --gap: 0; flex-wrap: nowrap }
.talk-form { width: 38rem }
.talk-form textarea { min-height: 8rem }

/* The wish list */
.wish-bar { position: sticky; top: 3.25rem; z-index: 1; display: flex; flex-wrap: wrap; align-items: center; justify-content: space-between; gap: 0.5rem 2rem; padding-block: 0.75rem; background: var(--background) }
.filters input[type=search], .filters select { width: 13rem }
.budget { display: grid; flex: 0 1 16rem; gap: 0.25rem; color: var(--muted-foreground) }
.budget strong { color: var(--foreground); font-size: 1.25rem; font-variant-numeric: tabular-nums }
.budget progress { width: 100% }
.wished { border-color: var(--ring); background: color-mix(in srgb, var(--selected) 55%, var(--card)) }
.stepper { display: flex; flex: none; gap: 0.25rem }
.stepper input { width: 3.5rem; font-weight: 600; text-align: center }
@media (width < 40rem) {
  .talk-list > li:has(.stepper) { flex-direction: column }
  .filters { flex-wrap: nowrap; width: 100% }
  .filters input[type=search], .filters select { flex: 1; width: 0 }
  .budget { flex: 1 }
}

/* The timetable */
:is(main, .board) > .day { display: grid; gap: 0.25rem; margin-top: 1rem }
.board { --gap: 0.5rem }
.day > .timetable { margin-bottom: 0 }
.timetable .hours { color: var(--muted-foreground); font-variant-numeric: tabular-nums; white-space: nowrap }
@media (width >= 48rem) {
  .timetable thead th { width: 12rem }
  .timetable thead th:first-child { width: 1px }
  .timetable table { table-layout: auto; width: 100% }
  .timetable td.wrap { height: 1px; padding: 0.25rem }
}
.tiles { display: grid; grid-template-columns: repeat(auto-fill, minmax(14rem, 1fr)); gap: 0.5rem }
.tile { display: flex; flex-direction: column; align-items: start; justify-content: space-between; gap: 0.35rem; width: 100%; min-width: 10rem; height: 100%; padding: 0.5rem 0.65rem; border-radius: 6px; background: var(--tile, var(--secondary)); box-shadow: inset 3px 0 var(--tile-ink, var(--input)); text-align: start; white-space: normal; overflow-wrap: anywhere; print-color-adjust: exact }
.tile:hover { filter: saturate(1.6) }
.tile-title { color: var(--foreground); font-family: var(--font-heading); font-size: 1.02rem; font-weight: 600; line-height: 1.2 }
.tile-foot { display: flex; align-items: center; justify-content: space-between; gap: 0.5rem; width: 100%; color: var(--tile-ink, var(--muted-foreground)); font-size: 0.82rem }
.mark { display: flex; flex: none; align-items: center; gap: 0.2rem; font-weight: 700 }
.mark svg { width: 0.85rem; height: 0.85rem }
.subject-1 { --tile: var(--tint-1); --tile-ink: var(--ink-1) }
.subject-2 { --tile: var(--tint-2); --tile-ink: var(--ink-2) }
.subject-3 { --tile: var(--tint-3); --tile-ink: var(--ink-3) }
.subject-4 { --tile: var(--tint-4); --tile-ink: var(--ink-4) }
.subject-5 { --tile: var(--tint-5); --tile-ink: var(--ink-5) }
.subject-6 { --tile: var(--tint-6); --tile-ink: var(--ink-6) }
.whereabouts { display: flex; align-items: center; gap: 0.35rem; color: var(--primary-text); font-weight: 500 }
.talk-dialog { width: 36rem; overflow-wrap: anywhere }

/* Moving a talk */
.board .tile:disabled { opacity: 1 }
.tile[aria-pressed=true] { outline: 2px solid var(--ring) }
.target { min-height: 2.5rem; border: 1px dashed var(--ring); background: none; box-shadow: none; --tile-ink: var(--primary-text) }
.target:enabled:hover { background: var(--selected) }
.target:enabled .tile-foot { font-weight: 600 }
.target:disabled { border-color: transparent; background: var(--muted); --tile-ink: var(--muted-foreground) }
.target:disabled .tile-title { color: var(--muted-foreground); font-weight: 400 }
.held-bar { position: sticky; bottom: 1rem; z-index: 3; padding: 0.75rem 1rem; border: 1px solid var(--ring); border-radius: var(--radius); background: var(--popover); box-shadow: 0 8px 30px #0003 }
.held-bar p { flex: 1 1 16rem; max-width: none }
@media (width < 48rem) {
  .held-bar { bottom: 4.5rem }
}

/* Repairs and changes */
.repair-dialog { width: 54rem; overflow-wrap: anywhere }
.repair-dialog form { max-width: none }
@media (width < 48rem) {
  .repair-dialog table, .repair-dialog .wrap { min-width: 0 }
}
.changes td .badge { margin: 0 0.25rem }
.wont-fit ul { margin: 0; padding: 0; list-style: none }

/* The route, as stops along a line */
.route { max-width: 54rem; padding: 0; list-style: none }
.route > li { position: relative; display: grid; grid-template-columns: 6.5rem 1fr; gap: 0 2.25rem; margin: 0; padding-block: 0.4rem; break-inside: avoid }
.route > li::before { content: ""; position: absolute; inset: 0 auto 0 7.25rem; width: 2px; background: var(--border) }
.route > li::after { content: ""; position: absolute; top: 1.4rem; left: calc(7.25rem - 5px); width: 12px; height: 12px; border: 2px solid var(--primary-text); border-radius: 50%; background: var(--primary-text) }
.route > .free::after { border-color: var(--input); background: var(--background) }
.route > [aria-current] .card { outline: 2px solid var(--ring) }
.when { padding-top: 0.7rem; font-weight: 600; font-variant-numeric: tabular-nums }
.stop { display: grid; gap: 0.35rem; min-width: 0; padding: 0.7rem 1rem }
.stop.card { box-shadow: inset 4px 0 var(--tile-ink, var(--input)) }
.free { color: var(--muted-foreground) }
.free .stop { gap: 0.1rem }
.drop-in span { color: var(--foreground) }
.clash { color: var(--warning); font-size: 0.9rem }
@media (width < 40rem) {
  .route > li { grid-template-columns: 1fr; gap: 0.25rem; padding-left: 1.5rem }
  .route > li::before { left: 5px }
  .route > li::after { top: 0.7rem; left: 0 }
  .when { padding-top: 0 }
  .free .stop { padding: 0 }
}

/* A printout may end up on a door, so it leaves out the reader's points. */
@media print {
  .own-points, main > header > button, .account { display: none }
}

/* Nothing on paper may be wider than the sheet, or the browser shrinks it and then cuts it off. */
@media screen {
  .paper-only { display: none }
}
@media print {
  .screen-only { display: none }
  main { overflow-wrap: anywhere }
  :is(main, .board) > .day { display: block }
  .paper-only + .paper-only { margin-top: 1.5rem }
  .timetable table { table-layout: fixed; width: 100%; min-width: 0 }
  .timetable thead th { width: auto; white-space: normal }
  .timetable thead th:first-child { width: 6.5rem }
  .timetable td.wrap { min-width: 0; height: 1px; padding: 0.25rem }
  .tile { min-width: 0 }
  .tile, .timetable tr { break-inside: avoid }
}

/* Signing in */
.welcome { display: grid; grid-template-columns: repeat(auto-fit, minmax(min(22rem, 100%), 1fr)); align-items: center; gap: 1.5rem 3rem; max-width: 64rem; min-height: 100dvh; margin-inline: auto; padding: 1rem; align-content: center }
.welcome .notice { color: #f0dc9c; font-size: 1.15rem }
.welcome ol { display: grid; gap: 0.5rem; padding-left: 1.25rem; font-size: 1rem }
.sign-in { width: 100%; max-width: 24rem; margin-inline: auto }
.signed-out { visibility: hidden }
.sign-in-again { width: 26rem; border: 0; background: none; box-shadow: none }
.sign-in-again[open] { display: grid; gap: 1rem }
.sign-in-again > .row { order: -1 }
.sign-in-again::backdrop { background: var(--background) }
fieldset[name=code] { display: contents }
