.advice { display: flex; flex-wrap: wrap; align-items: center; gap: 1rem 1.75rem }
.advice > :global(.window) { width: 4rem }
.advice :global(.daily-hours strong) { font-size: 2.5rem }
.working { flex: 1 1 20rem; display: grid; gap: .4rem }
.working p { margin: 0; max-width: none }
.stats { margin-top: 1.75rem }
