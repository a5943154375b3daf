// A room at 200 lux, with ten open days of seven hours to go.
fn budget(allowance: Int, reported: Int = 0) -> Budget {
  Budget {
    allowance,
    accepted: 0,
    reported,
    usual_lux: 200,
    days_left: 10,
    days_missing: 0,
    minutes_returned: 0,
    held: 0,
    visiting_minutes: 420,
    today: TodaysSheets {},
  }
}

test "the hours are rounded down to a quarter, even when they're a single lux-minute short" {
  expect budget(6_000).daily_minutes() == 180
  expect budget(6_000, reported: 1).daily_minutes() == 165
  expect budget(6_499).daily_minutes() == 180
  expect budget(499).daily_minutes() == 0
}

test "a room that has spent its allowance, or more, or has none, stays shut" {
  expect budget(6_000, reported: each(360_000, 9_000_000)).daily_minutes() == 0
  expect budget(0).daily_minutes() == 0
}

test "the hours are never longer than the visiting day, which needn't be whole quarters" {
  expect budget(100_000_000).daily_minutes() == 420
  expect Budget { ..budget(100_000), visiting_minutes: 380 }.daily_minutes() == 380
  expect Budget { ..budget(12_600), visiting_minutes: 380 }.daily_minutes() == 375
}

test "a day without a sheet keeps its share" {
  expect Budget { ..budget(6_000), days_missing: 5 }.daily_minutes() == 120
}

test "a returned minute is set aside at the usual brightness, but isn't shown as spent" {
  expect Budget { ..budget(6_000), minutes_returned: 150 }.daily_minutes() == 165
  expect Budget { ..budget(6_000), minutes_returned: 151 }.daily_minutes() == 150
  too_many = Budget { ..budget(6_000), minutes_returned: 9_000 }
  expect too_many.daily_minutes() == 0 and too_many.figures() == budget(6_000).figures()
}

test "held light comes off the hours, but isn't shown as spent" {
  expect Budget { ..budget(6_000), held: 30_000 }.daily_minutes() == 165
  expect Budget { ..budget(6_000), held: 30_001 }.daily_minutes() == 150
  too_much = Budget { ..budget(6_000), held: 900_000 }
  expect too_much.daily_minutes() == 0 and too_much.figures() == budget(6_000).figures()
}

test "a shortfall counts the reported, set-aside and held light, and is rounded up" {
  full = Budget { ..budget(100, reported: 1_000), minutes_returned: 10, held: 3_000 }
  expect [2_999, 3_000, 3_001, 3_060, 3_061].map(held => Budget { ..full, held }.shortfall())
    == [0, 0, 1, 1, 2]
}

// The same room with 3 h a day, once today's sheets have this many minutes at this brightness.
fn after_today(minutes: Minute, lux: Int, days_left: Size = 10) -> Budget {
  Budget {
    ..budget(600 * days_left, reported: minutes * lux),
    days_left,
    today: TodaysSheets { minutes_spent: minutes, reported: minutes * lux },
  }
}

fn hours_and_left(budget: Budget) -> (Int, Int) {
  (budget.daily_minutes() else panic("it's open"), budget.minutes_left_today())
}

test "today's sheets come off today's hours, and leave the daily hours as they were" {
  days_left: Size = each(1, 2, 10)
  expect hours_and_left(after_today(61, 200, days_left: days_left)) == (180, 119)
  expect hours_and_left(after_today(180, 200, days_left: days_left)) == (180, 0)
  expect hours_and_left(after_today(120, 1, days_left: days_left)) == (180, 60)
  expect hours_and_left(after_today(360, 100, days_left: days_left)) == (180, 0)
}

test "they cut the hours just as far as is needed not to overspend" {
  expect hours_and_left(after_today(60, 201)) == (165, 105)
  expect hours_and_left(after_today(181, 200)) == (165, 0)
  expect hours_and_left(after_today(1_440, 200)) == (30, 0)
  expect hours_and_left(after_today(60, 400, days_left: 1)) == (120, 60)
  expect hours_and_left(after_today(60, 600, days_left: 1)) == (60, 0)
  expect hours_and_left(after_today(60, 601, days_left: 1)) == (0, 0)

  // What the rounding had left over is used up first.
  expect hours_and_left(Budget { ..after_today(60, 699), allowance: 6_499 }) == (180, 120)
}

test "there are no hours to suggest once the season is over" {
  expect Budget { ..budget(6_000), days_left: 0, days_missing: each(0, 3) }.daily_minutes() is none
}

test "the figures round light up and what's left down" {
  shown = Budget { ..budget(100, reported: 181), accepted: 61 }.figures()
  expect shown == Figures { used: 2, waiting: 2, left: 96 }
}
