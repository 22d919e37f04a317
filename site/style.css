@import "stet/look";

/* Blackboard green on warm paper, with the serif headings of a journal. */
@palette { color: #1f5c4a; gray: warm }

:root {
  --font-heading: "Iowan Old Style", Charter, "Palatino Linotype", Georgia, "Liberation Serif", serif;
  --radius: 8px;
}

/* The frame */
.brand { font-family: var(--font-heading); font-size: 1.15rem }
.account { --gap: 0.25rem; flex-wrap: nowrap }
.account a { text-decoration: none }
h1 { font-size: 2rem }
h2 { font-size: 1.3rem }

.subnav { display: flex; gap: 1.5rem; overflow-x: auto; border-bottom: 1px solid var(--border) }
.subnav a { padding-block: 0.5rem; color: var(--muted-foreground); font-weight: 500; text-decoration: none; white-space: nowrap }
.subnav a:hover { color: var(--foreground) }
.subnav a[aria-current] { color: var(--primary-text); box-shadow: inset 0 -2px var(--primary-text) }

.form-card { max-width: 36rem }
.top-aligned { align-items: start }
.fields { display: grid; grid-template-columns: repeat(auto-fit, minmax(9.5rem, 1fr)); gap: 1rem }

/* Slots */
.day-chips { display: grid; gap: 0.5rem }
.day-chips h3, .session-form h3 { font-family: var(--font-sans); font-size: 0.9rem }
.chips { display: flex; flex-wrap: wrap; gap: 0.5rem; margin: 0; padding: 0; list-style: none }
.slot-chip { display: flex; align-items: center; margin: 0; padding-inline-start: 0.75rem; border-radius: var(--radius); background: var(--secondary); font-variant-numeric: tabular-nums }
.session-form { padding-top: 1rem; border-top: 1px solid var(--border) }

/* Signing in */
.sign-in { width: 100%; max-width: 24rem; margin-inline: auto }
.signed-out { visibility: hidden }
.sign-in-again { width: 26rem; border: 0; background: none; box-shadow: none }
.sign-in-again[open] { display: grid; gap: 1rem }
.sign-in-again > .row { order: -1 }
.sign-in-again::backdrop { background: var(--background) }
fieldset[name=code] { display: contents }
