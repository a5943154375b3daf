// The running total of a room's light, against its allowance.
import time { Date }
import ../../share/light
import ../../share/season
import ../../src/room_year { RoomYear }
import ./words
import ./year_plot { left_of, Rule, YearPlot }

// `total` is in lux-minutes, and `x` is in days.
data Point { x: Int, total: Int }

// A line that begins at `start`, climbs by each day's amount on that day, and levels off to `end`.
fn climb(start: Point, amounts: [(Date, Int)], end: Int) -> List<Point> {
  var points: List<Point> = [start], total = start.total
  for (date, amount) in amounts {
    points.push(Point { x: left_of(date), total })
    total += amount
    points.push(Point { x: left_of(date) + 1, total })
  }

  points + [Point { x: max(end, points[points.size - 1].x), total }]
}

// The distance between the chart's rules: a round number of which at most five reach `most`.
fn round_step(most: Int) -> Int {
  var power = 1
  loop {
    for factor in [1, 2, 5] {
      if factor * power * 5 >= most { return factor * power }
    }

    power *= 10
  }
}

expect [0, 5, 6, 6_000, 150_000, 260_000].map(round_step) == [1, 1, 2, 2_000, 50_000, 100_000]

// `top` is the total at the top of the chart, in lux-hours.
fn y_of(total: Int, top: Int) -> F64 { 100.0 - 100.0 * F64(total) / F64(top * 60) }

fn path(points: [Point], top: Int) -> Text {
  points.map(point => "{point.x},{y_of(point.total, top).to_fixed(1)}").join(" ")
}

data Lines { used: List<Point>, reported: List<Point>, ahead: List<Point>, even: List<Point> }

// The days of this year that have the suggested hours or hold light, and how much each adds. Today
// has just the time that's left of its hours, and what's held on a past day is added to it.
fn light_ahead(shown: RoomYear) -> List<(Date, Int)> {
  ledger = shown.ledger
  (daily, left_today) = (ledger.budget.daily_minutes() else 0, ledger.budget.minutes_left_today())
  shown.today.through(season.year_end(shown.year)).filter_map(date => {
    ration = (if date == shown.today { left_today } else { daily }) * ledger.budget.usual_lux
    is_open = ledger.days_left.has(date) and not shown.room.is_retired
    held = ledger.held_days.filter(day => max(day.date, shown.today) == date).sum(day => day.light)
    if is_open { (date, ration + held) } else if held > 0 { (date, held) } else { none }
  })
}

fn lines_of(shown: RoomYear) -> Lines {
  (budget, days, origin) = (shown.ledger.budget, shown.ledger.days, Point { x: 0, total: 0 })
  year_end = season.year_end(shown.year)
  now = left_of(min(shown.today, year_end)) + 1
  even_share = budget.allowance * 60 / max(1, shown.open_days.size)
  Lines {
    used: climb(origin, days.map(day => (day.date, light.dose(day.accepted))), now),
    reported: climb(origin, days.map(day => (day.date, light.dose(day.reported))), now),
    ahead: climb(Point { x: now - 1, total: budget.reported }, light_ahead(shown), now),
    even: climb(origin, shown.open_days.map(date => (date, even_share)), left_of(year_end) + 1),
  }
}

pub view SpendingChart(shown: RoomYear, edit pointed: Date?) {
  live budget = shown.ledger.budget
  live lines = lines_of(shown)
  live highest = @lines.ahead[@lines.ahead.size - 1].total
  live most = max(1, max(@budget.allowance, @highest.ceil_div(60)))
  live step = round_step(@most)
  live top = @most.ceil_div(@step) * @step
  live rules = List.filled_by(@top / @step + 1, i => Rule {
    y: y_of(i * @step * 60, @top),
    label: (i * @step).with_commas(),
  })

  live limit = y_of(@budget.allowance * 60, @top).to_fixed(1)
  live has_days_ahead = not light_ahead(shown).is_empty()

  <YearPlot
    year={shown.year}
    today={shown.today}
    label="Running total: {words.light(@budget.accepted)} used of {@budget.allowance.with_commas()}"
    rules={@rules}
    pointed={edit @pointed}
  >
    <polygon
      class="area"
      points="{path(@lines.used, @top)} {@lines.used[@lines.used.size - 1].x},100"
    />
    <polyline class="even" points={path(@lines.even, @top)}/>
    <line class="limit" x1="0" x2="100%" y1={@limit} y2={@limit}/>
    if @has_days_ahead {
      <polyline class="ahead" points={path(@lines.ahead, @top)}/>
    }
    <polyline class="reported" points={path(@lines.reported, @top)}/>
    <polyline class="used" points={path(@lines.used, @top)}/>
  </YearPlot>
  <ul class="legend">
    <li><i class="used"></i>"Used"</li>
    if @budget.reported > @budget.accepted {
      <li><i class="reported"></i>"With the waiting sheets"</li>
    }
    if @has_days_ahead {
      <li>
        <i class="ahead"></i>
        if @budget.held > 0 {
          "At the suggested hours, with the held light"
        } else {
          "At the suggested hours"
        }
      </li>
    }
    <li><i class="even"></i>"An even pace"</li>
    <li><i class="limit"></i>"Allowance"</li>
  </ul>
}
