@import "stet/look";

/* The build works out the page's colors from this one, which is that of oiled oak. */
@palette { color: #8a4b1c; gray: warm }

:root {
  --radius: 6px;
  --font-heading: "Iowan Old Style", "Palatino Linotype", Palatino, Georgia, serif;
  --reserved: #653a96;
  --saw-line: light-dark(#b3261e, #ff7a6b);
  --grain:
    repeating-linear-gradient(0.5deg, #5b341012 0 1px, #0000 1px 5px),
    repeating-linear-gradient(-0.35deg, #5b34100f 0 2px, #0000 2px 13px);
}

.brand { font-family: var(--font-heading); font-size: 1.15rem }

/* A name reads in its own direction while it's typed too. */
input { unicode-bidi: plaintext }

.short-form { max-width: 28rem }

/* A row of fields, which wraps on a phone. */
.fields { display: flex; flex-wrap: wrap; gap: 0.75rem; align-items: start }
.fields > * { flex: 1 1 6rem; min-width: 0 }
.fields > .long { flex: 3 1 12rem }

.doorway { display: grid; gap: 1.25rem; max-width: 26rem; margin: 10vh auto 2rem; padding: 0 1rem }
.doorway > hgroup { text-align: center }
.doorway > hgroup > .name { font: 600 2rem var(--font-heading); color: var(--foreground) }
.doorway h1 { font-size: 1.25rem }

.sign-in { width: 100% }
.signed-out { visibility: hidden }
.sign-in-again { width: 26rem; border: 0; background: none; box-shadow: none }
.sign-in-again[open] { display: grid; gap: 1rem }
.sign-in-again > .row { order: -1 }
.sign-in-again::backdrop { background: var(--background) }

/* Liturgical purple marks whatever is kept for seats. */
.badge.reserved { background: var(--reserved); color: #fff; white-space: nowrap }
.badge.seat { background: light-dark(#ece1f8, #3a2552); color: light-dark(#4d2779, #e0ccf7) }

.rack .drawing-cell { width: 40% }
input.at-least { flex: 0 1 9rem; width: 9rem }
.part-buttons { display: inline-flex; gap: 0.25rem }
.stats { margin-block-end: 0.75rem }
dialog:has(.fields) { width: 34rem }
.mark { font-weight: 600 }
.brief { font-weight: normal }

/* On a phone, the figures share one row, and a board's drawing needs no label. */
@media (width < 40rem) {
  .stats { display: flex; flex-wrap: nowrap; gap: 1rem }
  .stats > div { flex: 1 1 0; min-width: auto; display: flex; flex-direction: column; justify-content: space-between }
  .stats dt { font-size: 0.75rem }
  .stats dd { font-size: 1.1rem; white-space: nowrap }
  .rack .drawing-cell { width: 100% }
  .rack .drawing-cell::before { display: none }
  input.at-least { flex: 1 1 100%; width: auto; max-width: none }
}

.saw-reminder {
  display: flex;
  align-items: center;
  justify-content: space-between;
  padding: 0.7rem 1rem;
  border-radius: var(--radius);
  background: var(--primary);
  color: var(--primary-foreground);
  font-weight: 600;
  text-decoration: none;
}

.idle-reserves { border-inline-start: 4px solid var(--reserved); padding-block-end: 0.25rem }
.idle-reserves h2 { margin: 0; font-size: 1rem }
