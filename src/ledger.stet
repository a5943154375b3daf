// Adds up a room's year from its sheets and plans. Nothing here is saved, so no total can go out of
// date.
import time { Date }
import ../share/budget { Budget, TodaysSheets }
import ../share/light { BookedDay, brightest, Exposure, light_before, minutes_in_day, Spell }
import ../share/report { Reading }
import ../share/schedule { Schedule }
import ../share/season { are_in_order, dates_in }
import ./audit { Tally }
import ./room { Room }
import ./sheet { Sheet }
import ./state { State }
import ./timetable { Timetable }

// The spells on one day's accepted sheets, and on those and the waiting ones together.
pub data Day { date: Date, accepted: List<Spell>, reported: List<Spell> }

fn Day.from_sheets(date: Date, sheets: [Sheet]) -> Day {
  claim every spell: Spell {
    result.accepted.has(spell) == any sheet in sheets {
      sheet.status is :accepted and sheet.report.spells().has(spell)
    }
  }

  claim every spell: Spell {
    result.reported.has(spell) == any sheet in sheets {
      sheet.status is :accepted | :waiting and sheet.report.spells().has(spell)
    }
  }

  Day {
    date,
    accepted: sheets.filter(it => it.status is :accepted).flat_map(it => it.report.spells()),
    reported: sheets.filter(it => it.status.counts()).flat_map(it => it.report.spells()),
  }
}

// `light` is in lux-minutes.
pub data HeldDay { date: Date, light: Int }

// `days` are those that have a sheet that counts, in order. `missing_days` are the past open days
// that don't, and so may hide light that nobody has reported. `days_left` are the open days to come
// that aren't rest days. The room `is_resting` on a rest day, and when the season has only rest
// days left.
pub data Ledger {
  budget: Budget,
  days: List<Day>,
  missing_days: List<Date>,
  days_left: List<Date>,
  held_days: List<HeldDay>,
  is_resting: Bool,
}

pub fn of_room(db: State, id: Str, room: Room, year: time.Year, today: Date) -> Ledger {
  claim audit.is_budget_of(result.budget, db, id, room, year, today)
  claim are_days_of(result.days, db, id, year)
  claim every date: Date {
    result.missing_days.has(date)
      == (date.year == year and audit.is_missing(db, id, room, date, today))
  }

  (days, season) = (days_of(db, id, year), db.season(year))
  (timetable, returned) = (Timetable.of(db, id, year), returned_dates(db, id, year))
  missing_days = missing_days_of(db, id, room, year, today, days, returned, timetable)
  days_left = days_left_of(db, id, year, today, timetable)
  held_days = held_days_of(db, id, room, year, timetable)
  budget = Budget {
    allowance: room.allowance_in(year),
    accepted: days.sum(day => light.dose(day.accepted)),
    reported: days.sum(day => light.dose(day.reported)),
    usual_lux: room.details.usual_lux,
    days_left: days_left.size,
    days_missing: missing_days.size,
    minutes_returned: minutes_returned(db, id, year, missing_days, returned, timetable),
    held: held_days.sum(day => day.light),
    visiting_minutes: season.visiting_minutes(),
    today: if days_left.has(today) {
      todays_sheets(db, id, room, today, timetable)
    } else {
      TodaysSheets {}
    },
  }

  prove days.sum(day => light.dose(day.accepted)) == days.sum(day => day.light(:accepted))
  prove days.sum(day => light.dose(day.reported)) == days.sum(day => day.light(:reported))
  prove every date in dates_in(year) {
    missing_days.has(date) == audit.is_missing(db, id, room, date, today)
  }

  prove budget.minutes_returned == audit.minutes_returned(db, id, room, year, today)

  is_resting = timetable.is_rest_day(today)
    or (days_left.is_empty() and not season.open_days_from(today).is_empty())
  Ledger { budget, days, missing_days, days_left, held_days, is_resting }
}

// Few days have a returned sheet, so this only looks for those minutes if today does.
fn todays_sheets(
  db: State,
  id: Str,
  room: Room,
  today: Date,
  timetable: Timetable,
) -> TodaysSheets {
  proved require timetable.is_of(db, id, today.year)
  claim audit.are_sheets_on(result, db, id, room, today)

  (day, counted) = (booked_day(db, id, today, timetable), day_of(db, id, today))
  booked = light.dose(day.booked)
  prove booked == audit.booked_light_on(db, id, today)
  TodaysSheets {
    minutes_spent: light.beyond(day.reported + day.returned, day.booked).minutes,
    accepted: counted.map(it => light.dose(it.accepted)) else 0,
    reported: counted.map(it => light.dose(it.reported)) else 0,
    minutes_returned: if day.returned.is_empty() {
      0
    } else {
      minutes_returned_on(db, id, today, timetable)
    },
    released: booked - held_on(db, id, room, today, timetable),
  }
}

// The open days that are left, apart from the rest days.
fn days_left_of(
  db: State,
  id: Str,
  year: time.Year,
  today: Date,
  timetable: Timetable,
) -> List<Date> {
  proved require timetable.is_of(db, id, year)
  claim result.size == audit.open_days_left(db, id, year, today)
  claim result.has(today) == audit.is_day_left(db, id, year, today)

  season = db.season(year)
  prove every date in dates_in(year) { season.opens(date) == audit.is_open(db, date) }
  proof same_rest_days(timetable, db, id, year)
  dates_in(year).filter(date => {
    date >= today and season.opens(date) and not timetable.is_rest_day(date)
  })
}

fn missing_days_of(
  db: State,
  id: Str,
  room: Room,
  year: time.Year,
  today: Date,
  days: [Day],
  returned: Set<Date>,
  timetable: Timetable,
) -> List<Date> {
  proved require are_days_of(days, db, id, year)
  proved require are_returned_dates(returned, db, id, year)
  proved require timetable.is_of(db, id, year)
  claim every date: Date {
    result.has(date) == (date.year == year and audit.is_missing(db, id, room, date, today))
  }

  claim result.size == audit.days_missing(db, id, room, year, today)

  // Until the season has been set, nobody knows on which days a sheet was due.
  is_watched = db.seasons.has(year)
  in_use = room.brought_back(today)
  start = start_of(db, id, room, year, days, returned)
  season = db.season(year)
  covered = Set.of(days.map(day => day.date))
  proof same_rest_days(timetable, db, id, year)
  prove every date: Date {
    covered.has(date) == (date.year == year and audit.has_sheet(db, id, date))
  }

  prove every date in dates_in(year) { season.opens(date) == audit.is_open(db, date) }
  prove every date in dates_in(year) {
    audit.is_missing(db, id, room, date, today)
      == (is_watched
        and start <= date < today
        and season.opens(date)
        and not covered.has(date)
        and not in_use.was_retired_all_day(date)
        and not timetable.is_rest_day(date))
  }

  missing_days = dates_in(year).filter(date => {
    is_watched
      and start <= date < today
      and season.opens(date)
      and not covered.has(date)
      and not in_use.was_retired_all_day(date)
      and not timetable.is_rest_day(date)
  })

  prove missing_days.size == dates_in(year).count(date => missing_days.has(date))
  proof count_same(
    dates_in(year),
    date => missing_days.has(date),
    date => audit.is_missing(db, id, room, date, today),
  )
  missing_days
}

// The day that the room was added, or that of its first sheet of the year if that's earlier.
fn start_of(
  db: State,
  id: Str,
  room: Room,
  year: time.Year,
  days: [Day],
  returned: Set<Date>,
) -> Date {
  proved require are_days_of(days, db, id, year)
  proved require are_returned_dates(returned, db, id, year)
  claim every date in dates_in(year) { (result <= date) == audit.has_begun(db, id, room, date) }

  dates = days.map(day => day.date) + dates_in(year).filter(date => returned.has(date))
  prove every date: Date {
    dates.has(date)
      == (date.year == year
        and audit.sheets_on(db, id, date).any(it => it.status is not :withdrawn))
  }

  first_sheet = dates.min() else return room.added_on()
  prove dates.has(first_sheet) and every date in dates { first_sheet <= date }
  min(room.added_on(), first_sheet)
}

// The days of one year that have a waiting or an accepted sheet.
pub fn days_of(db: State, room_id: Str, year: time.Year) -> List<Day> {
  claim are_days_of(result, db, room_id, year)
  claim every tally: Tally {
    result.sum(day => day.light(tally)) == audit.light_in_year(db, room_id, year, tally)
  }

  dates = dates_in(year)
  var days = List<Day>()
  for done, date in dates {
    invariant every day in days { day.matches_sheets(db, room_id) }
    invariant days.map(day => day.date)
      == dates[..done].filter(it => audit.has_sheet(db, room_id, it))
    invariant every tally: Tally {
      days.sum(day => day.light(tally))
        == dates[..done].sum(it => audit.light_on(db, room_id, it, tally))
    }

    if day_of(db, room_id, date) is some(day) { days.push(day) }
  }

  days
}

fn day_of(db: State, room_id: Str, date: Date) -> Day? {
  claim (result is not none) == audit.has_sheet(db, room_id, date)
  claim if result is some(day) { day.date == date and day.matches_sheets(db, room_id) }
  claim every tally: Tally {
    audit.light_on(db, room_id, date, tally) == (result?.light(tally) else 0)
  }

  sheets = sheets_on(db, room_id, date)
  prove every tally: Tally {
    every reading: Reading {
      audit.readings_on(db, room_id, date, tally).has(reading)
        == any sheet in sheets { tally.includes(sheet) and sheet.report.readings.has(reading) }
    }
  }

  if not sheets.any(sheet => sheet.status.counts()) { return none }
  day = Day.from_sheets(date, sheets)
  proof same_light(sheets, :accepted, audit.readings_on(db, room_id, date, :accepted), day.accepted)
  proof same_light(sheets, :reported, audit.readings_on(db, room_id, date, :reported), day.reported)
  day
}

// The days of one year that have a returned sheet.
fn returned_dates(db: State, room_id: Str, year: time.Year) -> Set<Date> {
  claim are_returned_dates(result, db, room_id, year)

  returned = db.sheets.all_with_key(it => it.returned_in, (room_id, Int(year))).values()
  prove every sheet in returned {
    any id: Text { db.sheets.row(id) == sheet }
  }

  prove every sheet in returned {
    sheet.status is :returned
      and sheet.report.date.year == year
      and audit.sheets_on(db, room_id, sheet.report.date).has(sheet)
  }

  prove every (_, sheet) in db.sheets.entries() {
    if sheet.status is :returned
        and sheet.report.room_id == room_id
        and sheet.report.date.year == year {
      returned.has(sheet)
    }
  }

  prove every date in dates_in(year) {
    every sheet in audit.sheets_on(db, room_id, date) {
      if sheet.status is :returned { returned.has(sheet) }
    }
  }

  Set.of(returned.map(sheet => sheet.report.date))
}

// The minutes that a returned sheet covers, and no booking or sheet that counts, on the days that
// aren't missing.
fn minutes_returned(
  db: State,
  room_id: Str,
  year: time.Year,
  missing_days: [Date],
  returned: Set<Date>,
  timetable: Timetable,
) -> Int {
  proved require are_returned_dates(returned, db, room_id, year)
  proved require timetable.is_of(db, room_id, year)
  claim result == dates_in(year).sum(date => {
    if missing_days.has(date) { 0 } else { audit.minutes_returned_on(db, room_id, date) }
  })

  prove every date in dates_in(year) {
    returned.has(date) or audit.minutes_returned_on(db, room_id, date) == 0
  }

  // Few days have a returned sheet, so this saves looking up all the others again.
  dates_in(year).sum(date => {
    if returned.has(date) and not missing_days.has(date) {
      minutes_returned_on(db, room_id, date, timetable)
    } else {
      0
    }
  })
}

fn minutes_returned_on(db: State, room_id: Str, date: Date, timetable: Timetable) -> Int {
  proved require timetable.is_of(db, room_id, date.year)
  claim result == audit.minutes_returned_on(db, room_id, date)

  day = booked_day(db, room_id, date, timetable)
  light.beyond(day.returned, day.reported + day.booked).minutes
}

// The days of one year that hold light, in order.
fn held_days_of(
  db: State,
  id: Str,
  room: Room,
  year: time.Year,
  timetable: Timetable,
) -> List<HeldDay> {
  proved require timetable.is_of(db, id, year)
  claim result.sum(day => day.light) == audit.held_in_year(db, id, room, year)

  dates_in(year)
    .map(date => HeldDay { date, light: held_on(db, id, room, date, timetable) })
    .filter(day => day.light != 0)
}

fn held_on(db: State, id: Str, room: Room, date: Date, timetable: Timetable) -> Int {
  proved require timetable.is_of(db, id, date.year)
  claim result == audit.held_on(db, id, room, date)

  // Few days are booked, so this saves looking up the others' sheets again.
  if booked_spells(db, id, date, timetable).is_empty() {
    prove every minute: Int { audit.held_at(db, id, room, date, minute) == 0 }
    return 0
  }

  day = booked_day(db, id, date, timetable)
  prove every minute: Int {
    day.held_at(minute, room.details.usual_lux) == audit.held_at(db, id, room, date, minute)
  }

  day.held(room.details.usual_lux)
}

// The year's accepted minutes that no booking covers, which are what the room's average goes by.
pub fn unbooked(db: State, id: Str, year: time.Year, days: [Day]) -> Exposure {
  proved require are_days_of(days, db, id, year)
  claim result.average_lux() == audit.average_lux(db, id, year)

  timetable = Timetable.of(db, id, year)
  by_day = dates_in(year).map(date => unbooked_on(db, id, date, days, timetable))
  Exposure { minutes: by_day.sum(it => it.minutes), lux_minutes: by_day.sum(it => it.lux_minutes) }
}

fn unbooked_on(db: State, id: Str, date: Date, days: [Day], timetable: Timetable) -> Exposure {
  proved require are_days_of(days, db, id, date.year)
  proved require timetable.is_of(db, id, date.year)
  claim result.minutes == audit.unbooked_minutes_on(db, id, date)
  claim result.lux_minutes == audit.unbooked_light_on(db, id, date)

  day = days.first_where(it => it.date == date) else {
    prove every minute: Int { audit.unbooked_lux_at(db, id, date, minute) == 0 }
    return Exposure { minutes: 0, lux_minutes: 0 }
  }

  booked = booked_spells(db, id, date, timetable)
  prove every minute: Int {
    light.lux_beyond(day.accepted, booked, minute) == audit.unbooked_lux_at(db, id, date, minute)
  }

  light.beyond(day.accepted, booked)
}

// Whether a booking still holds light on a past day. `days` are those of its year that have a
// sheet.
pub fn awaits_sheet(schedule: Schedule, days: [Day], today: Date) -> Bool {
  spell = schedule.booking?.spell() else return false
  schedule.first_day.through(schedule.last_day).any(date => {
    date < today
      and light.beyond([spell], days.first_where(day => day.date == date)?.reported else []).minutes
        > 0
  })
}

fn booked_spells(db: State, room_id: Str, date: Date, timetable: Timetable) -> List<Spell> {
  proved require timetable.is_of(db, room_id, date.year)
  claim every minute: Int {
    brightest(result, minute) == audit.lux_at(audit.bookings_on(db, room_id, date), minute)
  }

  timetable.bookings_on(date).map(it => it.spell)
}

fn booked_day(db: State, room_id: Str, date: Date, timetable: Timetable) -> BookedDay {
  proved require timetable.is_of(db, room_id, date.year)
  claim every minute: Int {
    brightest(result.booked, minute) == audit.lux_at(audit.bookings_on(db, room_id, date), minute)
  }

  claim every minute: Int {
    brightest(result.reported, minute)
      == audit.lux_at(audit.readings_on(db, room_id, date, :reported), minute)
  }

  claim every minute: Int {
    (brightest(result.returned, minute) > 0) == audit.is_returned(db, room_id, date, minute)
  }

  sheets = sheets_on(db, room_id, date)
  returned = sheets.filter(it => it.status is :returned).flat_map(it => it.report.spells())
  reported = day_of(db, room_id, date)?.reported else []
  prove every sheet in sheets {
    if sheet.status is :returned {
      every reading in sheet.report.readings { returned.has(reading.spell()) }
    }
  }

  prove every spell in returned {
    any sheet in sheets {
      sheet.status is :returned
        and any reading in sheet.report.readings { reading.spell() == spell }
    }
  }

  prove every minute: Int {
    (brightest(returned, minute) > 0) == audit.is_returned(db, room_id, date, minute)
  }

  BookedDay { booked: booked_spells(db, room_id, date, timetable), reported, returned }
}

// The index finds just the sheets that a look at every one would.
fn sheets_on(db: State, room_id: Str, date: Date) -> List<Sheet> {
  claim every sheet: Sheet {
    result.has(sheet) == audit.sheets_on(db, room_id, date).has(sheet)
  }

  sheets = db.sheets.all_with_key(it => it.room_day, (room_id, date)).values()
  prove every sheet in sheets {
    any id: Text { db.sheets.row(id) == sheet }
  }

  sheets
}

// ## For the proofs

spec fn Day.spells(self, tally: Tally) -> [Spell] {
  if tally is :accepted { @accepted } else { @reported }
}

spec fn Day.light(self, tally: Tally) -> Int { light_before(@spells(tally), minutes_in_day) }

// They're just the year's days that have a sheet, in order, and each has that day's light.
pub spec fn are_days_of(days: [Day], db: State, room_id: Str, year: time.Year) -> Bool {
  are_in_order(days.map(day => day.date))
    and days.all(day => day.matches_sheets(db, room_id))
    and every date: Date {
      days.any(day => day.date == date)
        == (date.year == year and audit.has_sheet(db, room_id, date))
    }
}

spec fn are_returned_dates(dates: Set<Date>, db: State, room_id: Str, year: time.Year) -> Bool {
  every date: Date {
    dates.has(date)
      == (date.year == year
        and audit.sheets_on(db, room_id, date).any(it => it.status is :returned))
  }
}

proof fn same_rest_days(timetable: Timetable, db: State, room_id: Str, year: time.Year) {
  require timetable.is_of(db, room_id, year)
  claim every date in dates_in(year) {
    timetable.is_rest_day(date) == audit.is_rest_day(db, room_id, date)
  }
}

// Each of its minutes is as bright as the saved sheets say.
spec fn Day.matches_sheets(self, db: State, room_id: Str) -> Bool {
  every tally: Tally {
    every minute: Int {
      brightest(@spells(tally), minute)
        == audit.lux_at(audit.readings_on(db, room_id, @date, tally), minute)
    }
  }
}

// Readings and spells that come from the same sheets agree about every minute.
proof fn same_light(sheets: [Sheet], tally: Tally, readings: [Reading], spells: [Spell]) {
  require spells.size <= Size.max_items()
  require every reading: Reading {
    readings.has(reading)
      == any sheet in sheets { tally.includes(sheet) and sheet.report.readings.has(reading) }
  }

  require every spell: Spell {
    spells.has(spell)
      == any sheet in sheets { tally.includes(sheet) and sheet.report.spells().has(spell) }
  }

  claim every minute: Int { brightest(spells, minute) == audit.lux_at(readings, minute) }
  claim light_before(spells, minutes_in_day)
    == range_list(0, minutes_in_day).sum(minute => audit.lux_at(readings, minute))

  prove every sheet in sheets {
    every spell in sheet.report.spells() {
      any reading in sheet.report.readings { reading.spell() == spell }
    }
  }

  prove every sheet in sheets {
    if tally.includes(sheet) {
      every reading in sheet.report.readings { readings.has(reading) }
    }
  }

  prove every reading in readings { spells.has(reading.spell()) }
  prove every spell in spells {
    any reading in readings { reading.spell() == spell }
  }

  prove every minute: Int { brightest(spells, minute) == audit.lux_at(readings, minute) }
}
