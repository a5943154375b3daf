// Three ways of showing a room's budget: in words, as a window, and as a bar.
import ../../share/budget { Budget }
import ./words

// Why a room has to stay shut whatever the day, if it's overspent or can't afford the light it
// holds.
fn excess(budget: Budget) -> Text? {
  left = budget.figures().left
  if left < 0 { return "{words.lux_hours(-left)} over the allowance" }
  if not is_short(budget) { return none }
  "{words.lux_hours(budget.shortfall())} short for its bookings"
}

pub fn is_short(budget: Budget) -> Bool { budget.held > 0 and budget.shortfall() > 0 }

// The headline, and the small print under it.
fn advice(budget: Budget, is_resting: Bool) -> (Text, Text) {
  if excess(budget) is some(reason) {
    return if is_resting { ("Resting", "Keep shut: {reason}") } else { ("Keep shut", copy reason) }
  }

  if is_resting { return ("Resting", "the shutters stay closed to visitors") }
  left = words.lux_hours(budget.figures().left)
  minutes = budget.daily_minutes() else {
    if budget.held == 0 { return ("Season over", "{left} to spare") }
    return ("Season over", "{left} left, with {words.light(budget.held)} held")
  }

  usual = words.lux(budget.usual_lux)
  if minutes == 0 { return ("Keep shut", "not even 15 min a day at {usual}") }
  if minutes == budget.visiting_minutes {
    return (words.duration(minutes), "the whole visiting day, at {usual}")
  }

  (words.duration(minutes), "a day, at {usual}")
}

// What remains of today's hours, once any time has come off them.
fn left_today(budget: Budget) -> Text? {
  if budget.today.minutes_spent == 0 or budget.daily_minutes() == 0 { return none }
  minutes = budget.minutes_left_today()
  if minutes == 0 { "None left today" } else { "{words.duration(minutes)} left today" }
}

pub view DailyHours(budget: Budget, is_resting: Bool) {
  live text = advice(budget, is_resting)

  <p
    class="daily-hours"
    class.shut={excess(budget) is not none or (budget.daily_minutes() == 0 and not is_resting)}
  >
    <strong>{@text.0}</strong>
    <span>{@text.1}</span>
    if left_today(budget) is some(left) { <b class="left-today">{left}</b> }
  </p>
}

// Whether to warn that the light will run out sooner than the headline's hours suggest.
pub fn runs_brighter(budget: Budget, is_resting: Bool, measured_lux: Int) -> Bool {
  has_hours = not is_resting and (budget.daily_minutes() else 0) > 0
  has_hours and measured_lux * 10 > budget.usual_lux * 11
}

// The share of the visiting day that a room can afford, from 0 to 1. It's 0 while the room rests.
pub fn affordable_share(budget: Budget, is_resting: Bool) -> F64 {
  if is_resting { return 0.0 }
  F64(budget.daily_minutes() else 0) / F64(budget.visiting_minutes)
}

pub view ShutteredWindow(open_share: F64) {
  live leaf_width = 26.0 - 21.0 * open_share

  <svg class="window" viewBox="0 0 64 100" aria-hidden="true">
    <rect class="glass" x="6" y="34" width="52" height="58"/>
    <path class="fanlight" class.lit={open_share > 0.0} d="M6 32a26 26 0 0 1 52 0z"/>
    <path class="bars" d="M32 6v86M6 53h52M6 72h52M32 32 14 14M32 32l18-18"/>
    for side, x in [6.0, 58.0 - @leaf_width] key side {
      <rect class="leaf" x={x} y="34" width={@leaf_width} height="58"/>
      for y in 40..90 by 6 {
        <line class="slat" x1={x + 2.0} x2={x + @leaf_width - 2.0} y1={y} y2={y}/>
      }
    }
    <path class="frame" d="M5 93V32a27 27 0 0 1 54 0v61M5 33h54M1 94h62"/>
  </svg>
}

// The whole bar is the allowance, or all the light if that's more.
pub view Meter(budget: Budget) {
  live figures = budget.figures()
  live whole = F64(max(1, max(budget.allowance, @figures.used + @figures.waiting)))

  <div class="meter" class.over={@figures.left < 0}>
    <div class="bar" aria-hidden="true">
      <span class="used" style.width="{100.0 * F64(@figures.used) / @whole}%"></span>
      <span class="waiting" style.width="{100.0 * F64(@figures.waiting) / @whole}%"></span>
    </div>
    <small>
      "{@figures.used.with_commas()} of {words.lux_hours(budget.allowance)} used"
      if @figures.waiting > 0 { ", {@figures.waiting.with_commas()} waiting" }
    </small>
  </div>
}
