// Adds up a room's year from its sheets and plans. Nothing here is saved, so no total can go out of
// date.
import time { Date }
import ../share/budget { Budget, TodaysSheets }
import ../share/light { brightest, Exposure, Spell }
import ../share/schedule { Schedule }
import ../share/season { dates_in }
import ../share/units { Lux }
import ./audit
import ./ledger/logbook { are_days_of, Day, Logbook }
import ./room { Room }
import ./state { State }

// `days` are those that have a sheet that counts, in order. `unbooked` is what the room's average
// goes by.
pub data Ledger {
  budget: Budget,
  days: List<Day>,
  missing_days: List<Date>,
  days_left: List<Date>,
  held_days: List<HeldDay>,
  is_resting: Bool,
  unbooked: Exposure,
}

pub fn of_room(db: State, id: Str, room: Room, year: time.Year, today: Date) -> Ledger {
  claim audit.is_budget_of(result.budget, db, id, room, year, today)
  claim are_days_of(result.days, db, id, year)
  claim every date: Date {
    result.missing_days.has(date)
      == (date.year == year and audit.is_missing(db, id, room, date, today))
  }

  claim result.unbooked.average_lux() == audit.average_lux(db, id, year)

  book = Logbook.of(db, id, room, year, today)
  (missing, left, held) = (missing_days_of(book), days_left_of(book), held_days_of(book))
  Ledger {
    budget: add_up(book, missing, left, held),
    is_resting: is_resting(book, left),
    unbooked: unbooked(book),
    missing_days: missing,
    days_left: left,
    held_days: held,
    days: book.into_days(),
  }
}

// Just the ledger's budget, which saves working out the average.
pub fn budget_of(db: State, id: Str, room: Room, year: time.Year, today: Date) -> Budget {
  claim audit.is_budget_of(result, db, id, room, year, today)

  book = Logbook.of(db, id, room, year, today)
  add_up(book, missing_days_of(book), days_left_of(book), held_days_of(book))
}

fn add_up(book: Logbook, missing: [Date], left: [Date], held: [HeldDay]) -> Budget {
  proved require are_missing_days(missing, book)
    and are_days_left(left, book)
    and are_held_days(held, book)
  claim audit.is_budget_of(result, book.db, book.id, book.room, book.year, book.today)

  days = book.days
  prove days.sum(day => light.dose(day.accepted)) == days.sum(day => day.light(:accepted))
  prove days.sum(day => light.dose(day.reported)) == days.sum(day => day.light(:reported))
  Budget {
    allowance: book.room.allowance_in(book.year),
    accepted: days.sum(day => light.dose(day.accepted)),
    reported: days.sum(day => light.dose(day.reported)),
    usual_lux: book.room.details.usual_lux,
    days_left: left.size,
    days_missing: missing.size,
    minutes_returned: minutes_returned(book, missing),
    held: held.sum(day => day.light),
    visiting_minutes: book.db.season(book.year).visiting_minutes(),
    today: if left.has(book.today) { todays_sheets(book) } else { TodaysSheets {} },
  }
}

// Today has to be in the logbook's year.
fn todays_sheets(book: Logbook) -> TodaysSheets {
  proved require book.today.year == book.year
  claim audit.are_sheets_on(result, book.db, book.id, book.room, book.today)

  today = book.today
  (reported, booked) = (book.reported_on(today), book.booked_on(today))
  TodaysSheets {
    minutes_spent: light.beyond(reported + book.returned_on(today), booked).minutes,
    accepted: light.dose(book.accepted_on(today)),
    reported: light.dose(reported),
    minutes_returned: minutes_returned_on(book, today),
    released: light.dose(booked) - held_on(book, today),
  }
}

// The open days from today on, apart from the rest days.
fn days_left_of(book: Logbook) -> List<Date> {
  claim are_days_left(result, book)

  season = book.db.season(book.year)
  prove every date in dates_in(book.year) { season.opens(date) == audit.is_open(book.db, date) }
  dates_in(book.year).filter(date => {
    date >= book.today and season.opens(date) and not book.is_rest_day(date)
  })
}

// A room rests on a rest day, and when the season has only rest days left.
fn is_resting(book: Logbook, left: [Date]) -> Bool {
  book.is_rest_day(book.today)
    or (left.is_empty() and not book.db.season(book.year).open_days_from(book.today).is_empty())
}

spec fn are_days_left(dates: [Date], book: Logbook) -> Bool {
  dates.size == audit.open_days_left(book.db, book.id, book.year, book.today)
    and dates.has(book.today) == audit.is_day_left(book.db, book.id, book.year, book.today)
}

fn missing_days_of(book: Logbook) -> List<Date> {
  claim are_missing_days(result, book)

  // Until the season has been set, nobody knows on which days a sheet was due.
  is_watched = book.db.seasons.has(book.year)

  // A retirement only excuses its days once it has ended. Ending one that's still going on, in a
  // copy of the room, gives the same list now as the room will have when it's brought back.
  in_use = book.room.brought_back(book.today)
  (season, start) = (book.db.season(book.year), start_of(book))
  prove every date in dates_in(book.year) { season.opens(date) == audit.is_open(book.db, date) }
  missing = dates_in(book.year).filter(date => {
    is_watched
      and start <= date < book.today
      and season.opens(date)
      and book.day(date) is none
      and not in_use.was_retired_all_day(date)
      and not book.is_rest_day(date)
  })

  prove missing.size == dates_in(book.year).count(date => missing.has(date))
  proof count_same(
    dates_in(book.year),
    date => missing.has(date),
    date => audit.is_missing(book.db, book.id, book.room, date, book.today),
  )
  missing
}

// The day that the room was added, or that of its first sheet of the year if that's earlier.
fn start_of(book: Logbook) -> Date {
  claim every date in dates_in(book.year) {
    (result <= date) == audit.has_begun(book.db, book.id, book.room, date)
  }

  added_on = book.room.added_on()
  min(added_on, book.first_sheet_on() else added_on)
}

spec fn are_missing_days(dates: [Date], book: Logbook) -> Bool {
  dates.size == audit.days_missing(book.db, book.id, book.room, book.year, book.today)
    and every date: Date {
      dates.has(date)
        == (date.year == book.year
          and audit.is_missing(book.db, book.id, book.room, date, book.today))
    }
}

// A missing day is left out, since it keeps a whole day's share.
fn minutes_returned(book: Logbook, missing: [Date]) -> Int {
  proved require are_missing_days(missing, book)
  claim result == audit.minutes_returned(book.db, book.id, book.room, book.year, book.today)

  dates_in(book.year).sum(date => {
    is_counted = book.has_returned_sheet(date) and not missing.has(date)
    if is_counted { minutes_returned_on(book, date) } else { 0 }
  })
}

// The minutes that a returned sheet covers, and no booking or sheet that counts.
fn minutes_returned_on(book: Logbook, date: Date) -> Int {
  claim if date.year == book.year { result == audit.minutes_returned_on(book.db, book.id, date) }

  returned = book.returned_on(date)
  if returned.is_empty() { return 0 }
  light.beyond(returned, book.reported_on(date) + book.booked_on(date)).minutes
}

// `light` is in lux-minutes.
pub data HeldDay { date: Date, light: Int }

// The days that hold light, in order.
fn held_days_of(book: Logbook) -> List<HeldDay> {
  claim are_held_days(result, book)

  dates_in(book.year)
    .map(date => HeldDay { date, light: held_on(book, date) })
    .filter(day => day.light != 0)
}

fn held_on(book: Logbook, date: Date) -> Int {
  claim if date.year == book.year { result == audit.held_on(book.db, book.id, book.room, date) }

  booked = book.booked_on(date)
  if booked.is_empty() { return 0 }
  (reported, returned) = (book.reported_on(date), book.returned_on(date))
  usual_lux = book.room.details.usual_lux
  light
    .walk(
      booked + reported + returned,
      minute => held_at(minute, booked, reported, returned, usual_lux),
    )
    .sum(spell => spell.lux_minutes())
}

// The brightness at which a minute is held, or 0 if it isn't.
fn held_at(
  minute: Int,
  booked: [Spell],
  reported: [Spell],
  returned: [Spell],
  usual_lux: Lux,
) -> Int {
  // Until a sheet covers it, no booked minute is allowed less than was booked, and booking one
  // can't free the light that a returned sheet had set aside.
  claim every spell in booked {
    if spell.covers(minute) and not reported.any(it => it.covers(minute)) {
      result >= spell.lux and (result >= usual_lux or not returned.any(it => it.covers(minute)))
    }
  }

  lux = brightest(booked, minute)
  if lux == 0 or brightest(reported, minute) > 0 { return 0 }
  if brightest(returned, minute) > 0 { max(lux, usual_lux) } else { lux }
}

// Whether a booking still holds light on a past day. `days` are those of its year that have a
// sheet.
pub fn awaits_sheet(schedule: Schedule, days: [Day], today: Date) -> Bool {
  spell = schedule.booking?.spell() else return false
  schedule.first_day.through(schedule.last_day).any(date => {
    if date >= today { return false }
    day = days.first_where(it => it.date == date) else return true
    light.beyond([spell], day.reported).minutes > 0
  })
}

spec fn are_held_days(days: [HeldDay], book: Logbook) -> Bool {
  days.sum(day => day.light) == audit.held_in_year(book.db, book.id, book.room, book.year)
}

// The year's accepted minutes that no booking covers.
fn unbooked(book: Logbook) -> Exposure {
  claim result.average_lux() == audit.average_lux(book.db, book.id, book.year)

  by_day = dates_in(book.year).map(date => unbooked_on(book, date))
  Exposure { minutes: by_day.sum(it => it.minutes), lux_minutes: by_day.sum(it => it.lux_minutes) }
}

fn unbooked_on(book: Logbook, date: Date) -> Exposure {
  claim if date.year == book.year {
    result.minutes == audit.unbooked_minutes_on(book.db, book.id, date)
      and result.lux_minutes == audit.unbooked_light_on(book.db, book.id, date)
  }

  accepted = book.accepted_on(date)
  if accepted.is_empty() { return Exposure { minutes: 0, lux_minutes: 0 } }
  light.beyond(accepted, book.booked_on(date))
}
