@import "stet/look";

/* The build works out the page's colors from this one, which is that of oiled oak. */
@palette { color: #8a4b1c; gray: warm }

:root {
  --radius: 6px;
  --font-heading: "Iowan Old Style", "Palatino Linotype", Palatino, Georgia, serif;
}

.brand { font-family: var(--font-heading); font-size: 1.15rem }

/* A row of fields, which wraps on a phone. */
.fields { display: flex; flex-wrap: wrap; gap: 0.75rem; align-items: start }
.fields > * { flex: 1 1 6rem; min-width: 0 }
.fields > .long { flex: 3 1 12rem }

.doorway { display: grid; gap: 1.25rem; max-width: 26rem; margin: 10vh auto 2rem; padding: 0 1rem }
.doorway > hgroup { text-align: center }
.doorway > hgroup > .name { font: 600 2rem var(--font-heading); color: var(--foreground) }
.doorway h1 { font-size: 1.25rem }

.sign-in { width: 100% }
.signed-out { visibility: hidden }
.sign-in-again { width: 26rem; border: 0; background: none; box-shadow: none }
.sign-in-again[open] { display: grid; gap: 1rem }
.sign-in-again > .row { order: -1 }
.sign-in-again::backdrop { background: var(--background) }
fieldset[name=code] { display: contents }
