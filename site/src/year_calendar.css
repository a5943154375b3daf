.months { display: grid; grid-template-columns: repeat(auto-fill, minmax(14rem, 1fr)); gap: 1.5rem 2rem }
.month { display: grid; grid-template-columns: repeat(7, 1fr); gap: 2px; align-content: start; text-align: center }
.month h3 { grid-column: 1 / -1; text-align: start; font-size: 1.1rem }
.month small { color: var(--muted-foreground) }

.day {
  display: block;
  padding-block: .3rem;
  border-radius: 4px;
  color: var(--muted-foreground);
  font-size: .85rem;
  text-align: center;
  opacity: 1;
}
.day[aria-pressed=true] { background: var(--light-soft); color: var(--foreground); font-weight: 600 }
.day:enabled:hover, .day.today { box-shadow: inset 0 0 0 2px var(--primary) }
