// Adds up a room's year from its sheets and plans. Each rule has a file in ledger/, and they all
// read from a Logbook. Nothing here is saved, so no total can go out of date.
import time { Date }
import ../share/budget { Budget, TodaysSheets }
import ../share/light { Exposure }
import ./audit
import ./ledger/average
import ./ledger/days_left
import ./ledger/held_light { HeldDay }
import ./ledger/logbook { are_days_of, Day, Logbook }
import ./ledger/missing_days
import ./ledger/set_aside
import ./ledger/todays_sheets
import ./room { Room }
import ./state { State }

// `days` are those that have a sheet that counts, in order. `unbooked` is what the room's average
// goes by.
pub data Ledger {
  budget: Budget,
  days: List<Day>,
  missing_days: List<Date>,
  days_left: List<Date>,
  held_days: List<HeldDay>,
  is_resting: Bool,
  unbooked: Exposure,
}

pub fn of_room(db: State, id: Str, room: Room, year: time.Year, today: Date) -> Ledger {
  claim audit.is_budget_of(result.budget, db, id, room, year, today)
  claim are_days_of(result.days, db, id, year)
  claim every date: Date {
    result.missing_days.has(date)
      == (date.year == year and audit.is_missing(db, id, room, date, today))
  }

  claim result.unbooked.average_lux() == audit.average_lux(db, id, year)

  book = Logbook.of(db, id, room, year, today)
  proof same_audit(book, db)
  (missing, left, held) = (missing_days.of(book), days_left.of(book), held_light.by_day(book))
  Ledger {
    budget: add_up(book, missing, left, held),
    is_resting: days_left.is_resting(book, left),
    unbooked: average.unbooked(book),
    missing_days: missing,
    days_left: left,
    held_days: held,
    days: book.into_days(),
  }
}

// Just the ledger's budget, which saves working out the average.
pub fn budget_of(db: State, id: Str, room: Room, year: time.Year, today: Date) -> Budget {
  claim audit.is_budget_of(result, db, id, room, year, today)

  book = Logbook.of(db, id, room, year, today)
  proof same_audit(book, db)
  add_up(book, missing_days.of(book), days_left.of(book), held_light.by_day(book))
}

fn add_up(book: Logbook, missing: [Date], left: [Date], held: [HeldDay]) -> Budget {
  proved require missing_days.are_all_of(missing, book)
    and days_left.are_all_of(left, book)
    and held_light.are_all_of(held, book)
  claim audit.is_budget_of(result, book.db, book.id, book.room, book.year, book.today)

  budget = Budget {
    allowance: book.room.allowance_in(book.year),
    accepted: book.days.sum(day => light.dose(day.accepted)),
    reported: book.days.sum(day => light.dose(day.reported)),
    usual_lux: book.room.details.usual_lux,
    days_left: left.size,
    days_missing: missing.size,
    minutes_returned: set_aside.minutes(book, missing),
    held: held.sum(day => day.light),
    visiting_minutes: book.season.visiting_minutes(),
    today: if left.has(book.today) { todays_sheets.of(book) } else { TodaysSheets {} },
  }

  prove budget.accepted == book.days.sum(day => day.light(:accepted))
  prove budget.reported == book.days.sum(day => day.light(:reported))
  budget
}

// ## For the proofs

// A logbook keeps only some of the tables, but they're all that the audit reads.
proof fn same_audit(book: Logbook, db: State) {
  require identical(book.db.sheets, db.sheets)
    and identical(book.db.plans, db.plans)
    and identical(book.db.seasons, db.seasons)

  spec (kept, id, room, year, today) = (book.db, book.id, book.room, book.year, book.today)
  claim every budget: Budget {
    audit.is_budget_of(budget, kept, id, room, year, today)
      == audit.is_budget_of(budget, db, id, room, year, today)
  }

  claim every date: Date {
    audit.is_missing(kept, id, room, date, today) == audit.is_missing(db, id, room, date, today)
  }

  claim audit.average_lux(kept, id, year) == audit.average_lux(db, id, year)
  claim are_days_of(book.days, db, id, year)

  prove every date: Date {
    audit.is_missing(kept, id, room, date, today) == audit.is_missing(db, id, room, date, today)
  }

  prove audit.minutes_returned(kept, id, room, year, today)
    == audit.minutes_returned(db, id, room, year, today)
}
