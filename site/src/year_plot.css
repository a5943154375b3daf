.plot { position: relative; height: 17rem; margin: .75rem 0 1.75rem 4rem; color: var(--muted-foreground) }
svg { display: block; width: 100%; max-width: none; height: 100%; overflow: visible; touch-action: pan-y }
svg :global(*) { vector-effect: non-scaling-stroke }
.grid { stroke: var(--border) }
.cursor { stroke: var(--foreground) }
small { font-size: .75rem; white-space: nowrap }
.rule { position: absolute; right: calc(100% + .5rem); translate: 0 -50% }
.month-names { display: grid; grid-template-columns: repeat(12, minmax(0, 1fr)); padding-top: .25rem; text-align: center }

@media (width < 40rem) {
  .plot { height: 13rem; margin-left: 3.6rem }
  .month-names small:nth-child(even) { visibility: hidden }
}
