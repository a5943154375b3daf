h3 { font-size: 1.2rem }
h3 a { color: inherit; text-decoration-color: var(--border) }
.card { display: flex; flex-direction: column; gap: .7rem }
.spells { margin: 0; padding: 0; list-style: none; color: var(--muted-foreground); font-size: .9rem }
.booked { display: grid; gap: .3rem; margin: 0; padding: 0; list-style: none; font-size: .9rem }
.booked li { margin: 0; padding-inline-start: .75rem; border-inline-start: 3px solid var(--light); overflow-wrap: anywhere }
footer { display: flex; justify-content: space-between; align-items: center; gap: .5rem; margin-top: auto }
.adds { flex: 1; margin: 0; font-size: .85rem; font-weight: 600 }
