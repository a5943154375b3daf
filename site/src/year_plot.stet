// The frame that both of a room's charts are drawn in. It's a day wide for each day of the year and
// 100 high, and is stretched to fit. Its labels are HTML, so that they aren't stretched with it.
import locale
import time { Date }
import ../../share/season { new_year, year_end }

// A labeled line across the plot. `y` is from 0 at the top to 100 at the bottom.
pub data Rule { y: F64, label: Text }

// A day takes up the width from `left_of(date)` to one more than that.
pub fn left_of(date: Date) -> Int { date.day_of_year() - 1 }

// `pointed` is the day that the pointer or the arrow keys have chosen, which the charts share.
pub view YearPlot(
  year: time.Year,
  today: Date,
  label: Str,
  rules: List<Rule>,
  edit pointed: Date?,
  children: view(),
) {
  live width = year_end(year).day_of_year()

  fn point_at(share: F64) {
    @pointed = new_year(year).plus_days((share * F64(@width)).floor().to_int_clamped(0, @width - 1))
  }

  // The first press chooses today, or the end of a past year.
  fn move_by(days: Int) {
    wanted = if @pointed is some(date) {
      left_of(date) + days
    } else {
      left_of(min(today, year_end(year)))
    }

    @pointed = new_year(year).plus_days(wanted.clamp(0, @width - 1))
  }

  <div class="plot">
    <svg
      viewBox="0 0 {@width} 100"
      preserveAspectRatio="none"
      role="img"
      aria-label={label}
      tabindex="0"
      on.keydown={
        if event.alt or event.ctrl or event.meta { return }
        days = if event.shift { 7 } else { 1 }
        match event.key {
          "ArrowLeft" => move_by(-days)
          "ArrowRight" => move_by(days)
          else => return
        }
        event.prevent_default()
      }
      on.blur={@pointed = none}
      on.pointermove={point_at(event.x / event.width)}
      on.pointerdown={point_at(event.x / event.width)}
      on.pointerleave={@pointed = none}
    >
      for i, rule in rules key i {
        <line class="grid" x1="0" x2={@width} y1={rule.y} y2={rule.y}/>
      }
      for month in 1..=12 {
        x = left_of(Date { year, month, day: 1 })
        <line class="grid" x1={x} x2={x} y1="0" y2="100"/>
      }
      children()
      if @pointed is some(date) {
        x = F64(left_of(date)) + 0.5
        <line class="cursor" x1={x} x2={x} y1="0" y2="100"/>
      }
    </svg>
    for i, rule in rules key i {
      <small class="rule" style.top="{rule.y}%">{rule.label}</small>
    }
    <div class="month-names" aria-hidden="true">
      for month in 1..=12 { <small>{locale.month_name(month, short: true)}</small> }
    </div>
  </div>
}
