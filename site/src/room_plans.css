.plans > li { flex-wrap: wrap }
.plans > li > div:first-child { flex: 1 1 18rem }
.plans > li > :global(.row) { flex: none }
.plans .row { --gap: .25rem .5rem }
strong, small { white-space: normal; overflow-wrap: anywhere }
.cancelled :is(strong, .when) { color: var(--muted-foreground); text-decoration: line-through }
