// A room's year as a spreadsheet, for the conservator's own files.
import csv
import error
import time
import server/backend
import server/http { Request, SignedIn }
import server/sheets as spreadsheets
import server/verbs { Verbs }
import ../share/light
import ./ledger/logbook { Day }
import ./state { database }

pub fn add(edit router: backend.Router) { router.read("GET /downloads/:id/:year", room_year) }

fn room_year(_: SignedIn<Text>, request: Request, id: Str, year: time.Year) -> http.Response {
  database.read(request, db => {
    name = error.found(db.rooms.get(id)).details.name
    spreadsheets.download("light-{year}.csv", table_of(name, logbook.days_of(db, id, year)))
  })
}

// The rows are the accepted spells after overlaps are settled, so they add up to the light used.
fn table_of(room: Str, days: [Day]) -> csv.Writer {
  var table = csv.Writer.for_people(',', [:words])
  table.write_row(["Room", "Day", "Opened", "Closed", "Lux", "Minutes", "Lux-hours"])
  for day in days {
    for spell in light.merged(day.accepted) {
      lux_hours = (F64(spell.lux_minutes()) / 60.0).to_fixed(2)
      (opened, closed) = (clock(spell.from), clock(spell.to))
      table.write_row([
        room,
        "{day.date}",
        opened,
        closed,
        "{spell.lux}",
        "{spell.minutes()}",
        lux_hours,
      ])
    }
  }

  table
}

fn clock(minute: Int) -> Text { "{(minute / 60).zero_pad(2)}:{(minute % 60).zero_pad(2)}" }
