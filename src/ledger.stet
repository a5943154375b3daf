// Adds up a room's year from its sheets. Nothing here is saved, so no total can go out of date.
import time { Date }
import ../share/budget { Budget }
import ../share/light { Spell }
import ../share/season { new_year, year_end }
import ./room { Room }
import ./sheet { Sheet }
import ./state { State }

// The spells on one day's accepted sheets, and on those and the waiting ones together.
pub data Day { date: Date, accepted: List<Spell>, reported: List<Spell> }

fn Day.from_sheets(date: Date, sheets: [Sheet]) -> Day {
  claim every spell: Spell {
    result.accepted.has(spell) == any sheet in sheets {
      sheet.status is :accepted and sheet.report.spells().has(spell)
    }
  }

  claim every spell: Spell {
    result.reported.has(spell) == any sheet in sheets {
      sheet.status is :accepted | :waiting and sheet.report.spells().has(spell)
    }
  }

  Day {
    date,
    accepted: sheets.filter(it => it.status is :accepted).flat_map(it => it.report.spells()),
    reported: sheets.filter(it => it.status.counts()).flat_map(it => it.report.spells()),
  }
}

// `days` are those that have a sheet that counts, in order. `gaps` are the past open days that
// don't, and so may hide light that nobody has reported.
pub data Ledger { budget: Budget, days: List<Day>, gaps: List<Date> }

pub fn of_room(db: State, id: Str, room: Room, year: time.Year, today: Date) -> Ledger {
  (days, season) = (days_of(db, id, year), db.season(year))
  budget = Budget {
    allowance: room.allowance_in(year),
    accepted: days.sum(day => light.dose(day.accepted)),
    reported: days.sum(day => light.dose(day.reported)),
    usual_lux: room.details.usual_lux,
    days_left: season.open_days_from(today).size,
    visiting_minutes: season.visiting_minutes(),
  }

  // Until the season has been set, nobody knows on which days a sheet was due.
  is_watched = db.seasons.has(year) and not room.is_retired
  start = min(room.added_on(), days.first()?.date else today)
  due = season.open_days_from(start).filter(date => is_watched and date < today)
  covered = Set.of(days.map(day => day.date))
  Ledger { budget, days, gaps: due.filter(date => not covered.has(date)) }
}

pub fn days_of(db: State, room_id: Str, year: time.Year) -> List<Day> {
  new_year(year).through(year_end(year)).filter_map(date => {
    sheets = db.sheets.all_with_key(it => it.room_day, (room_id, date)).values()
    if sheets.any(sheet => sheet.status.counts()) { Day.from_sheets(date, sheets) } else { none }
  })
}
