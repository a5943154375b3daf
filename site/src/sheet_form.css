.reading { display: grid; grid-template-columns: 3fr 3fr 2fr auto; gap: .5rem; align-items: start }
.reading :global(input) { min-width: 0; width: 100% }
.reading button { margin-top: 1.6rem }
.reading > :global(.field-error) { grid-column: 1 / -1 }

/* On a phone the clock's icon would hide AM and PM, and a tap opens the picker anyway. */
@media (width < 30rem) {
  .reading :global(input::-webkit-calendar-picker-indicator) { display: none }
}
