// A room's light, worked out the slow and obvious way from every saved sheet. None of this is
// built. The ledger is proved to agree with it, so don't have either call the other.
import time { Date }
import ../share/report { Reading }
import ../share/season { dates_in }
import ./sheet { Sheet }
import ./state { State }

// `reported` is the accepted and the waiting sheets together.
pub type Tally = accepted | reported

pub spec fn Tally.includes(self, sheet: Sheet) -> Bool {
  sheet.status is :accepted or (sheet.status is :waiting and self is :reported)
}

pub spec fn sheets_on(db: State, room_id: Str, date: Date) -> [Sheet] {
  db.sheets.entries()
    .map(((_, sheet)) => sheet)
    .filter(sheet => sheet.report.room_id == room_id and sheet.report.date == date)
}

// A sheet that says that the shutters stayed closed is still a sheet.
pub spec fn has_sheet(db: State, room_id: Str, date: Date) -> Bool {
  sheets_on(db, room_id, date).any(sheet => Tally.reported.includes(sheet))
}

pub spec fn readings_on(db: State, room_id: Str, date: Date, tally: Tally) -> [Reading] {
  sheets_on(db, room_id, date)
    .filter(sheet => tally.includes(sheet))
    .flat_map(sheet => sheet.report.readings)
}

// The brightest of the readings that cover this minute, or 0 if none does.
pub spec fn lux_at(readings: [Reading], minute: Int) -> Int {
  claim result >= 0
  claim every reading in readings {
    if reading.covers(minute) { reading.lux <= result }
  }

  claim result == 0 or any reading in readings { reading.covers(minute) and reading.lux == result }

  last = readings.last() else return 0
  max(lux_at(readings[..readings.size - 1], minute), if last.covers(minute) { last.lux } else { 0 })
}

pub spec fn light_on(db: State, room_id: Str, date: Date, tally: Tally) -> Int {
  range_list(0, 24 * 60).sum(minute => lux_at(readings_on(db, room_id, date, tally), minute))
}

pub spec fn light_in_year(db: State, room_id: Str, year: time.Year, tally: Tally) -> Int {
  dates_in(year).sum(date => light_on(db, room_id, date, tally))
}
