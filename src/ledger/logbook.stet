// Finds a room's sheets and plans for one year. The rest of the ledger reads them from here.
import time { Date }
import ../../share/light { brightest, light_before, minutes_in_day, Spell }
import ../../share/report { Reading }
import ../../share/season { are_in_order, dates_in, Season }
import ../audit { Tally }
import ../room { Room }
import ../sheet { Sheet }
import ../state { State }
import ../timetable { Timetable }

// The spells on one day's accepted sheets, and on those and the waiting ones together.
pub data Day { date: Date, accepted: List<Spell>, reported: List<Spell> }

fn Day.from_sheets(date: Date, sheets: [Sheet]) -> Day {
  claim every spell: Spell {
    result.accepted.has(spell) == any sheet in sheets {
      sheet.status is :accepted and sheet.report.spells().has(spell)
    }
  }

  claim every spell: Spell {
    result.reported.has(spell) == any sheet in sheets {
      sheet.status is :accepted | :waiting and sheet.report.spells().has(spell)
    }
  }

  Day {
    date,
    accepted: sheets.filter(it => it.status is :accepted).flat_map(it => it.report.spells()),
    reported: sheets.filter(it => it.status.counts()).flat_map(it => it.report.spells()),
  }
}

// One room's year, as of `today`. `days` are those that have a waiting or an accepted sheet. `db`
// has the tables that it was read from, and only a proof can look at it.
pub type Logbook {
  pub readonly db: ProofOnly<State>,
  pub readonly id: Str,
  pub readonly room: read Room,
  pub readonly year: time.Year,
  pub readonly today: Date,
  pub readonly season: Season,
  pub readonly is_season_set: Bool,
  pub readonly days: List<Day>,
  returned: List<Sheet>,
  timetable: Timetable,
}
  claim is_season_of(@season, @db, @year) and @is_season_set == (@db.seasons.row(@year) is not none)
  claim are_days_of(@days, @db, @id, @year)
  claim every tally: Tally {
    @days.sum(day => day.light(tally)) == audit.light_in_year(@db, @id, @year, tally)
  }
  claim are_returned_sheets(@returned, @db, @id, @year)
  claim @timetable.is_of(@db, @id, @year)

pub fn Logbook.of(db: State, id: Str, room: Room, year: time.Year, today: Date) -> Logbook {
  // The other tables are left out, so that privacy.stet can prove that no figure depends on a note.
  State { sheets, plans, seasons, .. } = db
  Logbook {
    db: proof_only(State { sheets, plans, seasons }),
    id,
    room,
    year,
    today,
    season: db.season(year),
    is_season_set: db.seasons.has(year),
    days: days_of(db, id, year),
    returned: returned_sheets(db, id, year),
    timetable: Timetable.of(db, id, year),
  }
}

pub fn Logbook.into_days(take self) -> List<Day> { take @days }

// ## One day

// This is none unless the day has a waiting or an accepted sheet.
pub fn Logbook.day(self, date: Date) -> read Day? {
  claim (result is not none) == (date.year == @year and audit.has_sheet(@db, @id, date))
  claim if result is some(day) { day.date == date and day.matches_sheets(@db, @id) }

  day = try @days.get(@days.partition_point(it => it.date < date))
  if day.date == date { day } else { none }
}

pub fn Logbook.accepted_on(self, date: Date) -> [Spell] {
  claim if date.year == @year {
    are_as_bright(result, audit.readings_on(@db, @id, date, :accepted))
  }

  if @day(date) is some(day) { day.accepted } else { [] }
}

pub fn Logbook.reported_on(self, date: Date) -> [Spell] {
  claim if date.year == @year {
    are_as_bright(result, audit.readings_on(@db, @id, date, :reported))
  }

  if @day(date) is some(day) { day.reported } else { [] }
}

pub fn Logbook.has_returned_sheet(self, date: Date) -> Bool {
  claim result
    == (date.year == @year and audit.sheets_on(@db, @id, date).any(it => it.status is :returned))

  @returned.any(sheet => sheet.report.date == date)
}

pub fn Logbook.returned_on(self, date: Date) -> List<Spell> {
  claim if date.year == @year {
    every minute: Int {
      (brightest(result, minute) > 0) == audit.is_returned(@db, @id, date, minute)
    }
  }

  sheets = @returned.filter(sheet => sheet.report.date == date)
  returned = sheets.flat_map(sheet => sheet.report.spells())
  prove if date.year == @year {
    every sheet: Sheet {
      sheets.has(sheet)
        == (sheet.status is :returned and audit.sheets_on(@db, @id, date).has(sheet))
    }
  }

  prove every sheet in sheets {
    if sheet.status is :returned {
      every reading in sheet.report.readings { returned.has(reading.spell()) }
    }
  }

  prove every spell in returned {
    any sheet in sheets {
      sheet.status is :returned
        and any reading in sheet.report.readings { reading.spell() == spell }
    }
  }

  returned
}

pub fn Logbook.booked_on(self, date: Date) -> List<Spell> {
  claim if date.year == @year { are_as_bright(result, audit.bookings_on(@db, @id, date)) }

  spells = @timetable.bookings_on(date).map(booking => booking.spell)
  proof same_bookings(@timetable, @db, @id, date, spells)
  spells
}

pub fn Logbook.is_rest_day(self, date: Date) -> Bool {
  claim if date.year == @year { result == audit.is_rest_day(@db, @id, date) }

  @timetable.is_rest_day(date)
}

// The date of the year's first sheet that isn't withdrawn, which may be a returned one.
pub fn Logbook.first_sheet_on(self) -> Date? {
  claim every date: Date {
    if date.year == @year
        and audit.sheets_on(@db, @id, date).any(it => it.status is not :withdrawn) {
      result is some(first) and first <= date
    }
  }

  claim if result is some(first) {
    first.year == @year and audit.sheets_on(@db, @id, first).any(it => it.status is not :withdrawn)
  }

  dates = @days.map(day => day.date) + @returned.map(sheet => sheet.report.date)
  prove every date: Date {
    dates.has(date)
      == (date.year == @year
        and audit.sheets_on(@db, @id, date).any(it => it.status is not :withdrawn))
  }

  dates.min()
}

// ## Looking up the sheets

// The days of one year that have a waiting or an accepted sheet.
pub fn days_of(db: State, room_id: Str, year: time.Year) -> List<Day> {
  claim are_days_of(result, db, room_id, year)
  claim every tally: Tally {
    result.sum(day => day.light(tally)) == audit.light_in_year(db, room_id, year, tally)
  }

  dates = dates_in(year)
  var days = List<Day>()
  for done, date in dates {
    invariant every day in days { day.matches_sheets(db, room_id) }
    invariant days.map(day => day.date)
      == dates[..done].filter(it => audit.has_sheet(db, room_id, it))
    invariant every tally: Tally {
      days.sum(day => day.light(tally))
        == dates[..done].sum(it => audit.light_on(db, room_id, it, tally))
    }

    if day_of(db, room_id, date) is some(day) { days.push(day) }
  }

  days
}

fn day_of(db: State, room_id: Str, date: Date) -> Day? {
  claim (result is not none) == audit.has_sheet(db, room_id, date)
  claim if result is some(day) { day.date == date and day.matches_sheets(db, room_id) }
  claim every tally: Tally {
    audit.light_on(db, room_id, date, tally) == (result?.light(tally) else 0)
  }

  sheets = sheets_on(db, room_id, date)
  prove every tally: Tally {
    every reading: Reading {
      audit.readings_on(db, room_id, date, tally).has(reading)
        == any sheet in sheets { tally.includes(sheet) and sheet.report.readings.has(reading) }
    }
  }

  if not sheets.any(sheet => sheet.status.counts()) { return none }
  day = Day.from_sheets(date, sheets)
  proof same_light(sheets, :accepted, audit.readings_on(db, room_id, date, :accepted), day.accepted)
  proof same_light(sheets, :reported, audit.readings_on(db, room_id, date, :reported), day.reported)
  day
}

fn returned_sheets(db: State, room_id: Str, year: time.Year) -> List<Sheet> {
  claim are_returned_sheets(result, db, room_id, year)

  returned = db.sheets.all_with_key(it => it.returned_in, (room_id, Int(year))).values()
  prove every sheet in returned {
    any id: Text { db.sheets.row(id) == sheet }
  }

  prove every sheet in returned {
    sheet.status is :returned
      and sheet.report.date.year == year
      and audit.sheets_on(db, room_id, sheet.report.date).has(sheet)
  }

  prove every (_, sheet) in db.sheets.entries() {
    if sheet.status is :returned
        and sheet.report.room_id == room_id
        and sheet.report.date.year == year {
      returned.has(sheet)
    }
  }

  prove every date in dates_in(year) {
    every sheet in audit.sheets_on(db, room_id, date) {
      if sheet.status is :returned { returned.has(sheet) }
    }
  }

  returned
}

// The index finds just the sheets that a look at every one would.
fn sheets_on(db: State, room_id: Str, date: Date) -> List<Sheet> {
  claim every sheet: Sheet {
    result.has(sheet) == audit.sheets_on(db, room_id, date).has(sheet)
  }

  sheets = db.sheets.all_with_key(it => it.room_day, (room_id, date)).values()
  prove every sheet in sheets {
    any id: Text { db.sheets.row(id) == sheet }
  }

  sheets
}

// ## For the proofs

pub spec fn are_as_bright(spells: [Spell], readings: [Reading]) -> Bool {
  every minute: Int { brightest(spells, minute) == audit.lux_at(readings, minute) }
}

spec fn Day.spells(self, tally: Tally) -> [Spell] {
  if tally is :accepted { @accepted } else { @reported }
}

pub spec fn Day.light(self, tally: Tally) -> Int { light_before(@spells(tally), minutes_in_day) }

// They're just the year's days that have a sheet, in order, and each has that day's light.
pub spec fn are_days_of(days: [Day], db: State, room_id: Str, year: time.Year) -> Bool {
  are_in_order(days.map(day => day.date))
    and days.all(day => day.matches_sheets(db, room_id))
    and every date: Date {
      days.any(day => day.date == date)
        == (date.year == year and audit.has_sheet(db, room_id, date))
    }
}

spec fn are_returned_sheets(sheets: [Sheet], db: State, room_id: Str, year: time.Year) -> Bool {
  every sheet: Sheet {
    sheets.has(sheet)
      == (sheet.status is :returned
        and sheet.report.date.year == year
        and audit.sheets_on(db, room_id, sheet.report.date).has(sheet))
  }
}

spec fn is_season_of(season: Season, db: State, year: time.Year) -> Bool {
  season.visiting_minutes() == (db.seasons.row(year)?.visiting_minutes() else (7 * 60))
    and every date in dates_in(year) { season.opens(date) == audit.is_open(db, date) }
}

// Each of its minutes is as bright as the saved sheets say.
spec fn Day.matches_sheets(self, db: State, room_id: Str) -> Bool {
  every tally: Tally {
    every minute: Int {
      brightest(@spells(tally), minute)
        == audit.lux_at(audit.readings_on(db, room_id, @date, tally), minute)
    }
  }
}

// Readings and spells that come from the same sheets agree about every minute.
proof fn same_light(sheets: [Sheet], tally: Tally, readings: [Reading], spells: [Spell]) {
  require spells.size <= Size.max_items()
  require every reading: Reading {
    readings.has(reading)
      == any sheet in sheets { tally.includes(sheet) and sheet.report.readings.has(reading) }
  }

  require every spell: Spell {
    spells.has(spell)
      == any sheet in sheets { tally.includes(sheet) and sheet.report.spells().has(spell) }
  }

  claim every minute: Int { brightest(spells, minute) == audit.lux_at(readings, minute) }
  claim light_before(spells, minutes_in_day)
    == range_list(0, minutes_in_day).sum(minute => audit.lux_at(readings, minute))

  prove every sheet in sheets {
    every spell in sheet.report.spells() {
      any reading in sheet.report.readings { reading.spell() == spell }
    }
  }

  prove every sheet in sheets {
    if tally.includes(sheet) {
      every reading in sheet.report.readings { readings.has(reading) }
    }
  }

  prove every reading in readings { spells.has(reading.spell()) }
  prove every spell in spells {
    any reading in readings { reading.spell() == spell }
  }

  prove every minute: Int { brightest(spells, minute) == audit.lux_at(readings, minute) }
}

proof fn same_bookings(timetable: Timetable, db: State, room_id: Str, date: Date, spells: [Spell]) {
  require spells.size <= Size.max_items()
  require every spell: Spell { spells.has(spell) == timetable.books(date, spell) }
  claim if timetable.is_of(db, room_id, date.year) {
    are_as_bright(spells, audit.bookings_on(db, room_id, date))
  }

  if not timetable.is_of(db, room_id, date.year) { return }
  (plans, readings) = (audit.plans_on(db, room_id, date), audit.bookings_on(db, room_id, date))
  prove every spell in spells {
    any plan in plans { plan.booking?.spell() == spell }
  }

  prove every plan in plans {
    if plan.booking is some(reading) { readings.has(reading) }
  }

  prove every spell in spells {
    any reading in readings { reading.spell() == spell }
  }

  prove every reading in readings { spells.has(reading.spell()) }
}
