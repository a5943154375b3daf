.daily-hours { display: grid; margin: 0 }
.daily-hours strong { font: 600 1.9rem / 1.15 var(--font-heading); color: var(--primary-text) }
.daily-hours span { color: var(--muted-foreground); font-size: .9rem }
.left-today { margin-top: .3rem; font-weight: 600 }
.shut strong { color: var(--destructive) }

.window { width: 100%; height: auto }
.glass, .fanlight.lit { fill: #fbd675 }
.fanlight { fill: var(--accent) }
.bars { fill: none; stroke: var(--card); stroke-width: 1.5 }
.leaf { fill: #3f705d; stroke: #244538; stroke-width: .8 }
.slat { stroke: #244538 }
.frame { fill: none; stroke: var(--input); stroke-width: 2.5; stroke-linecap: round }

.meter { --fill: var(--light); display: grid; gap: .3rem }
.meter.over { --fill: var(--destructive) }
.meter small { color: var(--muted-foreground) }
.bar { display: flex; height: .55rem; border-radius: 1rem; background: var(--secondary); overflow: hidden; print-color-adjust: exact }
.used { background: var(--fill) }
.waiting { background: repeating-linear-gradient(120deg, var(--fill) 0 2px, transparent 2px 4px) }
