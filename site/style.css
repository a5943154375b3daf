@import "stet/look";

/* The green of painted shutters. Amber is kept for light itself. */
@palette { color: #2f5d4b; gray: warm }

:root {
  --font-heading: "Iowan Old Style", "Palatino Linotype", Palatino, Georgia, "Liberation Serif", serif;
  --font-size: 15px;
  --light: light-dark(#c9820c, #f0b03e);
  --light-soft: light-dark(#fbe6b4, #5a4418);
}

h1 { font-size: 2.1rem }
h2 { font-size: 1.4rem }

.sign-in { width: 100%; max-width: 24rem; margin-inline: auto }
.signed-out { visibility: hidden }
.sign-in-again { width: 26rem; border: 0; background: none; box-shadow: none }
.sign-in-again[open] { display: grid; gap: 1rem }
.sign-in-again > .row { order: -1 }
.sign-in-again::backdrop { background: var(--background) }
fieldset[name=code] { display: contents }

.fields { display: grid; grid-template-columns: repeat(auto-fit, minmax(9.5rem, 1fr)); gap: 1rem; align-items: start }
.years { display: flex; flex-wrap: wrap; gap: .25rem }
.years [aria-current] { background: var(--selected); color: var(--primary-text) }
