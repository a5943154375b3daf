// What a room's card and page show of its standing and its budget: the headline, the warning that
// it runs bright, the window and the meter.
import ../../share/budget { Budget }
import ./standing { Excess, Standing }
import ./words

data Headline { title: Text, small_print: Text }

fn headline_of(standing: Standing, budget: Budget) -> Headline {
  (left, usual) = (words.lux_hours(budget.figures().left), words.lux(budget.usual_lux))
  (title, small_print): (Text, Text) = match standing {
    :over(excess, false) => ("Keep shut", describe(excess))
    :over(excess, true) => ("Resting", "Keep shut: {describe(excess)}")
    :resting(_) => ("Resting", "the shutters stay closed to visitors")
    :season_over if budget.held == 0 => ("Season over", "{left} to spare")
    :season_over => ("Season over", "{left} left, with {words.light(budget.held)} held")
    :shut => ("Keep shut", "not even 15 min a day at {usual}")
    :open(minutes) if minutes == budget.visiting_minutes =>
      (words.duration(minutes), "the whole visiting day, at {usual}")
    :open(minutes) => (words.duration(minutes), "a day, at {usual}")
  }

  Headline { title, small_print }
}

fn describe(excess: Excess) -> Text {
  match excess {
    :overspent(amount) => "{words.lux_hours(amount)} over the allowance"
    :short(amount) => "{words.lux_hours(amount)} short for its bookings"
  }
}

fn left_today(budget: Budget) -> Text {
  minutes = budget.minutes_left_today()
  if minutes == 0 { "None left today" } else { "{words.duration(minutes)} left today" }
}

pub view DailyHours(standing: Standing, budget: Budget) {
  live headline = headline_of(standing, budget)

  <p class="daily-hours" class.shut={standing is :over(_, _) | :shut}>
    <strong>{@headline.title}</strong>
    <span>{@headline.small_print}</span>
    if standing is :open(_) and budget.today.minutes_spent > 0 {
      <b class="left-today">{left_today(budget)}</b>
    }
  </p>
}

// Whether to warn that the light will run out sooner than the headline's hours suggest.
pub fn runs_brighter(standing: Standing, budget: Budget, measured_lux: Int) -> Bool {
  standing is :open(_) and measured_lux * 10 > budget.usual_lux * 11
}

// The share of the visiting day for which the shutters may be open, from 0 to 1.
pub fn open_share(standing: Standing, budget: Budget) -> F64 {
  if standing is :open(minutes) { F64(minutes) / F64(budget.visiting_minutes) } else { 0.0 }
}

pub view ShutteredWindow(open_share: F64) {
  live leaf_width = 26.0 - 21.0 * open_share

  <svg class="window" viewBox="0 0 64 100" aria-hidden="true">
    <rect class="glass" x="6" y="34" width="52" height="58"/>
    <path class="fanlight" class.lit={open_share > 0.0} d="M6 32a26 26 0 0 1 52 0z"/>
    <path class="bars" d="M32 6v86M6 53h52M6 72h52M32 32 14 14M32 32l18-18"/>
    for side, x in [6.0, 58.0 - @leaf_width] key side {
      <rect class="leaf" x={x} y="34" width={@leaf_width} height="58"/>
      for y in 40..90 by 6 {
        <line class="slat" x1={x + 2.0} x2={x + @leaf_width - 2.0} y1={y} y2={y}/>
      }
    }
    <path class="frame" d="M5 93V32a27 27 0 0 1 54 0v61M5 33h54M1 94h62"/>
  </svg>
}

// The whole bar is the allowance, or all the light if that's more.
pub view Meter(budget: Budget) {
  live figures = budget.figures()
  live whole = F64(max(1, max(budget.allowance, @figures.used + @figures.waiting)))

  <div class="meter" class.over={@figures.left < 0}>
    <div class="bar" aria-hidden="true">
      <span class="used" style.width="{100.0 * F64(@figures.used) / @whole}%"></span>
      <span class="waiting" style.width="{100.0 * F64(@figures.waiting) / @whole}%"></span>
    </div>
    <small>
      "{@figures.used.with_commas()} of {words.lux_hours(budget.allowance)} used"
      if @figures.waiting > 0 { ", {@figures.waiting.with_commas()} waiting" }
    </small>
  </div>
}
