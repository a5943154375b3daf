import time
import ../share/report { Status }
import ../share/season { new_year, Season }
import ../share/units { Lux }
import ./helpers {
  add_plan, add_sheet, after_ten, allowance, booking, day, march_weekends, rest, saved_house,
  saved_library,
}

test "a year has only its own room's accepted and waiting light, with each minute counted once" {
  budget = of_room(saved_house(), "library", saved_library(), 2027, day("2027-03-20")).budget
  expect budget.accepted == (50 + 200 + 600) * 60 and budget.reported == (850 + 200) * 60

  // That leaves 3,950 lux-hours for six days at 200 lux, which is 3 h 17 min a day.
  expect budget.days_left == 4 and budget.days_missing == 2 and budget.daily_minutes() == 195
}

test "a past year keeps the allowance that it ended with, and has no days left" {
  budget = of_room(saved_house(), "library", saved_library(), 2026, day("2027-03-20")).budget
  expect budget.allowance == 8_000 and budget.accepted == 70 * 60 and budget.days_left == 0
  expect saved_library().allowance_in(2025) == 9_000
}

// This plays a season through, so it would notice a mistake in the days, the sums or the units.
test "guides who keep to each day's suggestion never overspend" (lux_hours: u16, usual_lux: u8) {
  var db = State {}, room = saved_library()
  db.seasons.put(2027, march_weekends())
  room.allowances = [allowance(lux_hours / 8, "2027-01-01")]
  room.details.usual_lux = Int(usual_lux) + 1
  var spent = 0
  for date in march_weekends().open_days_from(new_year(2027)) {
    minutes =
      of_room(db, "library", room, 2027, date).budget.daily_minutes() else panic("it's open")
    if minutes == 0 { continue }
    add_day(edit db, date, :waiting, minutes, room.details.usual_lux)
    spent += minutes * room.details.usual_lux
  }

  expect spent <= room.allowances[0].lux_hours * 60
}

// The shutters are open for `share` thirds of the suggested hours. The sheet comes in `delay` days
// later, and is returned `return_delay` days after that, if it ever is.
data Habit { share: Thirds, delay: Days, return_delay: Days? }
type Thirds = Int where 0 <= it <= 3
type Days = Int where 0 <= it <= 23

// This adds up the light that really falls, which the app may not hear of until it's too late.
test "they don't overspend even if their sheets are late or returned" (
  lux_hours: u16,
  usual_lux: u8,
  habits: List<Habit>,
) {
  var room = saved_library(), minutes_open = List<Int>()
  room.allowances = [allowance(lux_hours / 8, "2027-01-01")]
  room.details.usual_lux = Int(usual_lux) + 1
  dates = march_weekends().open_days_from(new_year(2027))
  forgetful = Habit { share: 3, delay: 23, return_delay: none }
  for n, today in dates {
    var db = State {}
    db.seasons.put(2027, march_weekends())
    for earlier, minutes in minutes_open {
      habit = habits.get(earlier) else forgetful
      days_in = time.days_between(dates[earlier], today) - habit.delay
      if days_in < 0 { continue }
      is_returned = habit.return_delay is some(delay) and days_in >= delay
      status: Status = if is_returned { :returned } else { :waiting }
      add_day(edit db, dates[earlier], status, minutes, room.details.usual_lux)
    }

    suggested =
      of_room(db, "library", room, 2027, today).budget.daily_minutes() else panic("it's open")
    minutes_open.push(suggested * (habits.get(n) else forgetful).share / 3)
  }

  expect minutes_open.sum() * room.details.usual_lux <= room.allowances[0].lux_hours * 60
}

// The first guide writes down the first `first_share` thirds of the suggested hours, and the second
// the last `second_share`, or more if that would leave some out. Each sheet comes in that day, and
// is returned with a wild reading this many days later, if it ever is.
data SharedDay {
  first_share: Thirds,
  second_share: Thirds,
  first_return: Days?,
  second_return: Days?,
}

test "nor if they share each day, and either sheet is returned, whether or not the season is set" (
  lux_hours: u16,
  usual_lux: u8,
  is_season_set: Bool,
  wild_lux: Lux,
  shared_days: List<SharedDay>,
) {
  var room = saved_library(), minutes_open = List<Int>()
  room.allowances = [allowance(lux_hours / 8, "2027-12-24")]
  room.details.usual_lux = Int(usual_lux) + 1
  dates = day("2027-12-24").through(day("2027-12-31"))
  careless = SharedDay { first_share: 1, second_share: 2, first_return: none, second_return: 0 }
  for today in dates {
    var db = State {}
    if is_season_set { db.seasons.put(2027, Season.all_year(2027)) }
    for earlier, minutes in minutes_open {
      shared = shared_days.get(earlier) else careless
      handover = minutes * shared.first_share / 3
      for (from, to, return_delay) in [
        (0, handover, shared.first_return),
        (min(handover, minutes * (3 - shared.second_share) / 3), minutes, shared.second_return),
      ] {
        if return_delay is some(delay) and time.days_between(dates[earlier], today) >= delay {
          add_day(edit db, dates[earlier], :returned, to, wild_lux, from: from)
        } else {
          add_day(edit db, dates[earlier], :accepted, to, room.details.usual_lux, from: from)
        }
      }
    }

    minutes_open.push(
      of_room(db, "library", room, 2027, today).budget.daily_minutes() else panic("it's open")
    )
  }

  expect minutes_open.sum() * room.details.usual_lux <= room.allowances[0].lux_hours * 60
}

// What's planned for one open day. Its evening is booked at `lux` for an hour, unless that's 0.
data PlannedDay { is_rest: Bool, lux: u8, evening_sheet: Status? }

// This too adds up the light that really falls, whatever becomes of the evenings' sheets.
test "nor if they keep to the rests, and all the booked light falls, in the season and after it" (
  spare: u16,
  usual_lux: u8,
  november_lux: Lux,
  planned: List<PlannedDay>,
) {
  var db = State {}, room = saved_library(), fallen = november_lux * 5 * 60
  db.seasons.put(2027, march_weekends())
  add_plan(
    edit db,
    booking("Cleaning", "2027-11-01", "2027-11-05", ("09:00", "10:00", november_lux)),
  )
  dates = march_weekends().open_days_from(new_year(2027))
  for n, date in dates {
    PlannedDay { is_rest, lux, .. } = planned.get(n) else continue
    if is_rest { add_plan(edit db, rest("{date}", "{date}")) }
    if lux > 0 {
      add_plan(edit db, booking("Party", "{date}", "{date}", ("19:00", "20:00", lux)))
    }

    fallen += Int(lux) * 60
  }

  room.allowances = [allowance(fallen / 60 + spare / 8, "2027-01-01")]
  room.details.usual_lux = Int(usual_lux) + 1
  for n, today in dates {
    ledger = of_room(db, "library", room, 2027, today)
    if not ledger.is_resting {
      minutes = ledger.budget.daily_minutes() else panic("it's open")
      add_day(edit db, today, :waiting, minutes, room.details.usual_lux)
      fallen += minutes * room.details.usual_lux
    }

    if planned.get(n) is some(day_plan)
        and day_plan.lux > 0
        and day_plan.evening_sheet is some(status) {
      add_sheet(edit db, "library", "{today}", status, [("19:00", "20:00", day_plan.lux)])
    }
  }

  expect fallen <= room.allowances[0].lux_hours * 60
}

// Each morning's guide opens for some thirds of the hours, and hands in a sheet that may be
// returned.
test "afternoon guides who open for the time that's left never overspend, and waste none of it" (
  lux_hours: u16,
  mornings: List<(Thirds, Bool)>,
) {
  var db = State {}, room = saved_library(), minutes_open = 0
  db.seasons.put(2027, march_weekends())
  room.allowances = [allowance(lux_hours / 8, "2027-01-01")]
  for n, today in march_weekends().open_days_from(new_year(2027)) {
    (share, is_returned) = mornings.get(n) else (1, false)
    hours = of_room(db, "library", room, 2027, today).budget.daily_minutes() else panic("it's open")
    handover = hours * share / 3
    add_day(edit db, today, if is_returned { :returned } else { :waiting }, handover, 200)
    closing = handover + of_room(db, "library", room, 2027, today).budget.minutes_left_today()
    add_day(edit db, today, :waiting, closing, 200, from: handover)
    expect closing == hours
    minutes_open += closing
  }

  expect minutes_open * 200 <= room.allowances[0].lux_hours * 60
}

// `from` and `to` are in minutes after 10:00.
fn add_day(edit db: State, date: Date, status: Status, to: Int, lux: Int, from: Int = 0) {
  (opened, closed) = (after_ten(from), after_ten(to))
  readings: List<(Str, Str, Int)> = if from == to { [] } else { [(opened[..], closed[..], lux)] }
  add_sheet(edit db, "library", "{date}", status, readings)
}

test "on New Year's Day a room starts afresh, with the same allowance and every day open" {
  budget = of_room(saved_house(), "library", saved_library(), 2028, day("2028-01-01")).budget
  expect budget.reported == 0 and budget.allowance == 5_000 and budget.days_left == 366
}
