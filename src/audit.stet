// A room's year, worked out the slow and obvious way from all that's saved. None of this is
// built. The ledger is proved to agree with it, so don't have this call the ledger, or the sums in
// light.stet. What it does borrow about seasons, allowances and plans has claims of its own.
import time { Date }
import ../share/budget { Budget, TodaysSheets }
import ../share/report { Reading }
import ../share/schedule { Schedule }
import ../share/season { dates_in }
import ./plan { Plan }
import ./room { Room }
import ./sheet { Sheet }
import ./state { State }

// `reported` is the accepted and the waiting sheets together.
pub type Tally = accepted | reported

pub spec fn Tally.includes(self, sheet: Sheet) -> Bool {
  sheet.status is :accepted or (sheet.status is :waiting and self is :reported)
}

pub spec fn sheets_on(db: State, room_id: Str, date: Date) -> [Sheet] {
  db.sheets.entries()
    .map(((_, sheet)) => sheet)
    .filter(sheet => sheet.report.room_id == room_id and sheet.report.date == date)
}

proof fn sheets_on_are_rows(db: State) {
  claim every room_id: Text {
    every date: Date {
      every sheet: Sheet {
        sheets_on(db, room_id, date).has(sheet)
          == (sheet.report.room_id == room_id
            and sheet.report.date == date
            and any id: Text { db.sheets.row(id) == sheet })
      }
    }
  }
}

// A sheet that says that the shutters stayed closed is still a sheet.
pub spec fn has_sheet(db: State, room_id: Str, date: Date) -> Bool {
  sheets_on(db, room_id, date).any(sheet => Tally.reported.includes(sheet))
}

pub spec fn readings_on(db: State, room_id: Str, date: Date, tally: Tally) -> [Reading] {
  sheets_on(db, room_id, date)
    .filter(sheet => tally.includes(sheet))
    .flat_map(sheet => sheet.report.readings)
}

// The brightest of the readings that cover this minute, or 0 if none does.
pub spec fn lux_at(readings: [Reading], minute: Int) -> Int {
  claim result >= 0
  claim every reading in readings {
    if reading.covers(minute) { reading.lux <= result }
  }

  claim result == 0 or any reading in readings { reading.covers(minute) and reading.lux == result }

  last = readings.last() else return 0
  max(lux_at(readings[..readings.size - 1], minute), if last.covers(minute) { last.lux } else { 0 })
}

pub spec fn light_on(db: State, room_id: Str, date: Date, tally: Tally) -> Int {
  range_list(0, 24 * 60).sum(minute => lux_at(readings_on(db, room_id, date, tally), minute))
}

pub spec fn minutes_open_on(db: State, room_id: Str, date: Date) -> Int {
  range_list(0, 24 * 60)
    .count(minute => lux_at(readings_on(db, room_id, date, :reported), minute) > 0)
}

pub spec fn light_in_year(db: State, room_id: Str, year: time.Year, tally: Tally) -> Int {
  dates_in(year).sum(date => light_on(db, room_id, date, tally))
}

// Every day is open in a year whose season hasn't been set.
pub spec fn is_open(db: State, date: Date) -> Bool {
  db.seasons.row(date.year)?.opens(date) else true
}

pub spec fn all_plans(db: State) -> [Plan] { db.plans.entries().map(((_, plan)) => plan) }

// Those of the room's plans that haven't been cancelled.
pub spec fn schedules(db: State, room_id: Str) -> [Schedule] {
  all_plans(db)
    .filter(plan => plan.room_id == room_id and not plan.is_cancelled)
    .map(plan => plan.details.schedule)
}

pub spec fn plans_on(db: State, room_id: Str, date: Date) -> [Schedule] {
  schedules(db, room_id)
    .filter(schedule => schedule.first_day <= date and date <= schedule.last_day)
}

pub spec fn is_rest_day(db: State, room_id: Str, date: Date) -> Bool {
  plans_on(db, room_id, date).any(schedule => schedule.booking is none)
}

// Today counts as one that's left.
pub spec fn open_days_left(db: State, room_id: Str, year: time.Year, today: Date) -> Int {
  dates_in(year).count(date => {
    date >= today and is_open(db, date) and not is_rest_day(db, room_id, date)
  })
}

// By this date, the room had been added, or had had a sheet that year that isn't withdrawn.
pub spec fn has_begun(db: State, room_id: Str, room: Room, date: Date) -> Bool {
  room.added_on() <= date or any earlier: Date {
    earlier.year == date.year
      and earlier <= date
      and sheets_on(db, room_id, earlier).any(sheet => sheet.status is not :withdrawn)
  }
}

// The room was retired before this day, and came back after it or still hasn't, and did neither on
// it.
pub spec fn is_excused(room: Room, date: Date) -> Bool {
  since = if room.is_retired { room.retired_on } else { none }
  is_within = (since is some(day) and day <= date)
    or any it in room.past_retirements { it.retired_on <= date <= it.back_on }
  is_an_end = since == date
    or any it in room.past_retirements { it.retired_on == date or it.back_on == date }
  is_within and not is_an_end
}

// Once the season is set, a room owes a sheet for each past open day that it didn't
// spend retired or resting.
pub spec fn is_missing(db: State, room_id: Str, room: Room, date: Date, today: Date) -> Bool {
  is_due = db.seasons.row(date.year) is not none
    and has_begun(db, room_id, room, date)
    and not is_excused(room, date)
    and not is_rest_day(db, room_id, date)
  is_due and date < today and is_open(db, date) and not has_sheet(db, room_id, date)
}

pub spec fn days_missing(db: State, room_id: Str, room: Room, year: time.Year, today: Date) -> Int {
  dates_in(year).count(date => is_missing(db, room_id, room, date, today))
}

// Each of the room's days that was missing before a change still is. A day that wrongly left the
// list would have its share of the light given away, and nobody would be asked for its sheet.
pub spec fn keeps_missing_days(before: State, after: State, room_id: Str, today: Date) -> Bool {
  room = before.rooms.row(room_id) else return true
  after.rooms.row(room_id) is some(changed) and every date: Date {
    if is_missing(before, room_id, room, date, today) {
      is_missing(after, room_id, changed, date, today)
    }
  }
}

pub proof fn returning_keeps_missing_days(before: State, after: State, id: Str) {
  require before.sheets.row(id) is some(previous)
    and previous.status is :waiting | :accepted
    and after.has_changed_only(before, id, previous.report, :returned)
  claim every room_id: Text {
    every today: Date { keeps_missing_days(before, after, room_id, today) }
  }

  sheets_on_are_rows(before)
  sheets_on_are_rows(after)
  prove every room_id: Text {
    every date: Date {
      if has_sheet(after, room_id, date) { has_sheet(before, room_id, date) }
    }
  }

  prove every room_id: Text {
    every date: Date {
      if sheets_on(before, room_id, date).any(it => it.status is not :withdrawn) {
        sheets_on(after, room_id, date).any(it => it.status is not :withdrawn)
      }
    }
  }
}

// Only a room has changed, and not when it was added or which of its past days are excused.
pub proof fn same_missing_days(
  before: State,
  after: State,
  id: Str,
  previous: Room,
  room: Room,
  today: Date,
) {
  require identical(after, State { ..before, rooms: after.rooms })
  require room.added_on() == previous.added_on()
  require every date: Date {
    if date < today { is_excused(room, date) == is_excused(previous, date) }
  }

  claim every date: Date {
    is_missing(after, id, room, date, today) == is_missing(before, id, previous, date, today)
  }
}

pub spec fn is_returned(db: State, room_id: Str, date: Date, minute: Int) -> Bool {
  any sheet in sheets_on(db, room_id, date) {
    sheet.status is :returned and sheet.report.readings.any(reading => reading.covers(minute))
  }
}

pub spec fn bookings_on(db: State, room_id: Str, date: Date) -> [Reading] {
  plans_on(db, room_id, date).flat_map(schedule => schedule.readings())
}

// A booked minute that no waiting or accepted sheet covers is held at its brightest booking. If
// it's on a returned sheet too, it's held at the usual brightness if that's brighter.
pub spec fn held_at(db: State, room_id: Str, room: Room, date: Date, minute: Int) -> Int {
  booked = lux_at(bookings_on(db, room_id, date), minute)
  is_held = booked > 0 and lux_at(readings_on(db, room_id, date, :reported), minute) == 0
  if not is_held { return 0 }
  is_raised = is_returned(db, room_id, date, minute) and room.details.usual_lux > booked
  if is_raised { room.details.usual_lux } else { booked }
}

pub spec fn held_on(db: State, room_id: Str, room: Room, date: Date) -> Int {
  range_list(0, 24 * 60).sum(minute => held_at(db, room_id, room, date, minute))
}

pub spec fn held_in_year(db: State, room_id: Str, room: Room, year: time.Year) -> Int {
  dates_in(year).sum(date => held_on(db, room_id, room, date))
}

// The accepted reading for a minute, or 0 if there's none or the minute is booked.
pub spec fn unbooked_lux_at(db: State, room_id: Str, date: Date, minute: Int) -> Int {
  is_booked = lux_at(bookings_on(db, room_id, date), minute) > 0
  if is_booked { 0 } else { lux_at(readings_on(db, room_id, date, :accepted), minute) }
}

pub spec fn unbooked_light_on(db: State, room_id: Str, date: Date) -> Int {
  range_list(0, 24 * 60).sum(minute => unbooked_lux_at(db, room_id, date, minute))
}

pub spec fn unbooked_minutes_on(db: State, room_id: Str, date: Date) -> Int {
  range_list(0, 24 * 60).count(minute => unbooked_lux_at(db, room_id, date, minute) > 0)
}

// The average over the year's accepted minutes that aren't booked, to the nearest lux.
pub spec fn average_lux(db: State, room_id: Str, year: time.Year) -> Int? {
  minutes = dates_in(year).sum(date => unbooked_minutes_on(db, room_id, date))
  light = dates_in(year).sum(date => unbooked_light_on(db, room_id, date))
  if minutes == 0 { none } else { (light + minutes / 2) / minutes }
}

// The hours already allow for a booking, so its readings mustn't raise a warning or hide one.
pub proof fn booked_readings_change_no_average(
  db: State,
  other: State,
  room_id: Str,
  year: time.Year,
) {
  require identical(other.plans, db.plans)
  require every date: Date {
    every minute: Int {
      bookings_on(db, room_id, date).any(booking => booking.covers(minute))
        or lux_at(readings_on(other, room_id, date, :accepted), minute)
          == lux_at(readings_on(db, room_id, date, :accepted), minute)
    }
  }

  claim average_lux(other, room_id, year) == average_lux(db, room_id, year)

  prove every date: Date {
    every minute: Int {
      unbooked_lux_at(other, room_id, date, minute) == unbooked_lux_at(db, room_id, date, minute)
    }
  }

  prove every date: Date {
    unbooked_light_on(other, room_id, date) == unbooked_light_on(db, room_id, date)
      and unbooked_minutes_on(other, room_id, date) == unbooked_minutes_on(db, room_id, date)
  }
}

// A returned sheet says that the shutters were open then, and no booking or waiting or accepted
// sheet does.
pub spec fn is_only_returned(db: State, room_id: Str, date: Date, minute: Int) -> Bool {
  lux_at(readings_on(db, room_id, date, :reported), minute) == 0
    and lux_at(bookings_on(db, room_id, date), minute) == 0
    and is_returned(db, room_id, date, minute)
}

pub spec fn minutes_returned_on(db: State, room_id: Str, date: Date) -> Int {
  range_list(0, 24 * 60).count(minute => is_only_returned(db, room_id, date, minute))
}

// A missing day is left out, since it keeps a whole day's share.
pub spec fn minutes_returned(
  db: State,
  room_id: Str,
  room: Room,
  year: time.Year,
  today: Date,
) -> Int {
  dates_in(year).sum(date => {
    if is_missing(db, room_id, room, date, today) {
      0
    } else {
      minutes_returned_on(db, room_id, date)
    }
  })
}

pub spec fn is_day_left(db: State, room_id: Str, year: time.Year, today: Date) -> Bool {
  today.year == year and is_open(db, today) and not is_rest_day(db, room_id, today)
}

// The minutes that come off a day's hours: those on a waiting, accepted or returned sheet that
// aren't booked. Each counts once, however many sheets it's on.
pub spec fn minutes_spent_on(db: State, room_id: Str, date: Date) -> Int {
  range_list(0, 24 * 60).count(minute => {
    is_reported = lux_at(readings_on(db, room_id, date, :reported), minute) > 0
    (is_reported or is_returned(db, room_id, date, minute))
      and lux_at(bookings_on(db, room_id, date), minute) == 0
  })
}

// The light that a day would hold if it had no sheets.
pub spec fn booked_light_on(db: State, room_id: Str, date: Date) -> Int {
  range_list(0, 24 * 60).sum(minute => lux_at(bookings_on(db, room_id, date), minute))
}

pub spec fn are_sheets_on(
  sheets: TodaysSheets,
  db: State,
  room_id: Str,
  room: Room,
  date: Date,
) -> Bool {
  sheets.minutes_spent == minutes_spent_on(db, room_id, date)
    and sheets.accepted == light_on(db, room_id, date, :accepted)
    and sheets.reported == light_on(db, room_id, date, :reported)
    and sheets.minutes_returned == minutes_returned_on(db, room_id, date)
    and sheets.released == booked_light_on(db, room_id, date) - held_on(db, room_id, room, date)
}

pub spec fn is_budget_of(
  budget: Budget,
  db: State,
  room_id: Str,
  room: Room,
  year: time.Year,
  today: Date,
) -> Bool {
  budget.allowance == room.allowance_in(year)
    and budget.accepted == light_in_year(db, room_id, year, :accepted)
    and budget.reported == light_in_year(db, room_id, year, :reported)
    and budget.usual_lux == room.details.usual_lux
    and budget.days_left == open_days_left(db, room_id, year, today)
    and budget.days_missing == days_missing(db, room_id, room, year, today)
    and budget.minutes_returned == minutes_returned(db, room_id, room, year, today)
    and budget.held == held_in_year(db, room_id, room, year)
    and budget.visiting_minutes == (db.seasons.row(year)?.visiting_minutes() else (7 * 60))
    and if is_day_left(db, room_id, year, today) {
      are_sheets_on(budget.today, db, room_id, room, today)
    } else {
      budget.today == TodaysSheets {}
    }
}

// The rule in the brief, about what's saved. Either the hours that `budget` suggests are none at
// all, or the room stays within the year's allowance if it keeps to them on every open day that's
// left, was open as long on each day whose sheet is missing, and was open at the times on the other
// days' returned sheets, and all the held light falls too. Today, keeping to them means opening for
// the time that's said to be left.
pub spec fn never_overspends(
  budget: Budget,
  db: State,
  room_id: Str,
  year: time.Year,
  today: Date,
) -> Bool {
  room = db.rooms.row(room_id) else return false
  minutes = budget.daily_minutes() else 0
  days = open_days_left(db, room_id, year, today) + days_missing(db, room_id, room, year, today)
  minutes_to_come = if is_day_left(db, room_id, year, today) {
    budget.minutes_left_today() + minutes * (days - 1)
  } else {
    minutes * days
  }

  to_come = minutes_to_come * room.details.usual_lux
  returned = minutes_returned(db, room_id, room, year, today) * room.details.usual_lux
  minutes == 0
    or light_in_year(db, room_id, year, :reported)
        + returned
        + held_in_year(db, room_id, room, year)
        + to_come
      <= room.allowance_in(year) * 60
}

pub proof fn true_budgets_never_overspend(
  budget: Budget,
  db: State,
  room_id: Str,
  room: Room,
  year: time.Year,
  today: Date,
) {
  require is_budget_of(budget, db, room_id, room, year, today)
  claim if db.rooms.row(room_id) == room { never_overspends(budget, db, room_id, year, today) }
}

// A year's total of used, waiting, set-aside and held light.
pub spec fn committed(db: State, room_id: Str, room: Room, year: time.Year, today: Date) -> Int {
  light_in_year(db, room_id, year, :reported)
    + minutes_returned(db, room_id, room, year, today) * room.details.usual_lux
    + held_in_year(db, room_id, room, year)
}

// A change has raised that total, and left it over the allowance.
pub spec fn overbooks(
  before: State,
  after: State,
  room_id: Str,
  year: time.Year,
  today: Date,
) -> Bool {
  room = before.rooms.row(room_id) else return false
  total = committed(after, room_id, room, year, today)
  total > committed(before, room_id, room, year, today) and total > room.allowance_in(year) * 60
}
