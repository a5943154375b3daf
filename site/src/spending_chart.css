polyline, line { fill: none; stroke: var(--ink); stroke-width: 2; stroke-linejoin: round }
i { width: 1.2rem; border-top: 3px solid var(--ink) }

.area { fill: var(--light-soft); opacity: .75 }
.used { --ink: var(--light); stroke-width: 2.5 }
.reported { --ink: var(--ink-1) }
.ahead { --ink: var(--primary-text); stroke-dasharray: 5 4; border-top-style: dashed }
.even { --ink: var(--input); stroke-width: 1; border-top-width: 1px }
.limit { --ink: var(--destructive); stroke-width: 1.5; border-top-width: 2px }
