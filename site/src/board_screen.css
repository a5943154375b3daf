.room-card {
  display: grid;
  grid-template: auto 1fr / 4.6rem minmax(0, 1fr);
  gap: .5rem 1.1rem;
}
.room-card > :global(.window) { grid-row: span 2 }
.room-card > :global(.daily-hours) { align-self: start }
.room-card > :global(.meter), footer { grid-column: 1 / -1; margin-top: .4rem }

.brighter { grid-column: 1 / -1 }
.bookings { grid-column: 1 / -1; display: grid; gap: .3rem; max-width: none; margin: .4rem 0 0; padding: 0; list-style: none }
.bookings li { display: grid; margin: 0; padding-inline-start: .75rem; border-inline-start: 3px solid var(--light); overflow-wrap: anywhere }

.heading { overflow-wrap: anywhere }
.heading h2 { margin: 0; font-size: 1.3rem }
.heading a { color: inherit; text-decoration-color: var(--border) }
.heading a:hover { text-decoration-color: currentColor }

footer { display: flex; justify-content: space-between; align-items: center; gap: 1rem; min-height: 3.3rem; padding-top: .7rem; border-top: 1px solid var(--border) }
.news { display: grid }
