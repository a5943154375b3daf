@import "stet/look";

/* The green of painted shutters. Amber is kept for light itself. */
@palette { color: #2f5d4b; gray: warm }

:root {
  --font-heading: "Iowan Old Style", "Palatino Linotype", Palatino, Georgia, "Liberation Serif", serif;
  --font-size: 15px;
  --light: light-dark(#c9820c, #f0b03e);
  --light-soft: light-dark(#fbe6b4, #5a4418);
}

h1 { font-size: 2.1rem }
h2 { font-size: 1.4rem }
h2, h3 { font-family: var(--font-heading) }
.alert, .season-form { max-width: none }
.time-zone-form { max-width: 32rem }
h1 a { color: inherit; text-decoration-color: var(--border) }
.season-form fieldset .row { --gap: .5rem 1.5rem }

.sign-in { width: 100%; max-width: 24rem; margin-inline: auto }
.sign-in .window { width: 5rem; margin-inline: auto }
.sign-in hgroup { text-align: center }
.sign-in h1 { font-size: 1.7rem }
.dead-end { display: grid; gap: 1rem; padding: 4rem 1rem; text-align: center }
.signed-out { visibility: hidden }
.sign-in-again { width: 26rem; border: 0; background: none; box-shadow: none }
.sign-in-again[open] { display: grid; gap: 1rem }
.sign-in-again > .row { order: -1 }
.sign-in-again::backdrop { background: var(--background) }
fieldset[name=code] { display: contents }

.fields { display: grid; grid-template-columns: repeat(auto-fit, minmax(9.5rem, 1fr)); gap: 1rem; align-items: start }
.cards { display: grid; grid-template-columns: repeat(auto-fill, minmax(min(20rem, 100%), 1fr)); gap: 1.1rem; max-width: none; padding: 0; list-style: none }
.cards > li { margin: 0; break-inside: avoid }
.legend { display: flex; flex-wrap: wrap; gap: .25rem 1.25rem; max-width: none; padding: 0; font-size: .85rem; print-color-adjust: exact }
.legend li { display: flex; align-items: center; gap: .4rem; margin: 0 }
.years { display: flex; flex-wrap: wrap; gap: .25rem }
.years [aria-current] { background: var(--selected); color: var(--primary-text) }

.sheet-form { display: grid; grid-template-columns: repeat(auto-fit, minmax(min(24rem, 100%), 1fr)); gap: 2rem; align-items: start; max-width: none }

.shade-dim { --shade: #f6e3a8; --on-shade: #3b2a05 }
.shade-usual { --shade: #efb93f; --on-shade: #3b2a05 }
.shade-bright { --shade: #e07f22; --on-shade: #2a1500 }
.shade-glaring { --shade: #b3361c; --on-shade: white }

.remark { margin: .4rem 0 0; padding: 0 0 0 .75rem; border-inline-start: 3px solid var(--light-soft); white-space: pre-line; overflow-wrap: anywhere }

@media print { .screen-only { display: none !important } }
