// Plays generated steps on the real server and on a plain list of sheets. The proofs stop at the
// queries and trust the store, so this also covers its indexes, a restart and the spreadsheet. The
// model is written from NOTES.md, so don't have it call the program's code.
import calls { Edit }
import server/scenarios { TestClient, kill, start }
import ../share/report { Report, Status }
import ./helpers { accept_as, add_room, joined, report_of, return_as, signed_in, withdraw_as }
import ./main { play }
import ./review
import ./room_year
import ./sheets

type Who = cora | ann | bo
type Place = library | hall
type Pick = Int where 0 <= it <= 2

// These choose from the lists below, which are short so that sheets often overlap.
data Entry { place: Place, date: Pick, hours: Pick, lux: Pick }

const dates: [Str] = ["2026-12-31", "2027-01-01", "2027-03-01"]
const spans: [(Int, Int)] = [(9, 13), (11, 12), (12, 24)]
const levels: [Int] = [60, 120, 900]

type Move = correct(Entry) | withdraw | accept | send_back
type Action = hand_in(Who, Entry) | move(Who, Pick, Move) | crash
type Actions = List<Action> where it.size <= 14

data ModelSheet { id: Text, guide: Who, entry: Entry, status: Status }

fn report_for(entry: Entry, room_ids: [Text]) -> Report {
  (from, to) = spans[entry.hours]
  (opened, closed): (Text, Text) = ("{from.zero_pad(2)}:00", "{(to % 24).zero_pad(2)}:00")
  report_of(room_ids[Int(entry.place)], dates[entry.date], [(opened, closed, levels[entry.lux])])
}

// Returns the sheet as a move leaves it, or none if the move should be refused.
fn moved(sheet: ModelSheet, who: Who, move: Move) -> ModelSheet? {
  is_theirs_to_change = who == sheet.guide and sheet.status is :waiting | :returned
  is_theirs_to_decide = who is :cora and sheet.status is not :withdrawn
  match move {
    :correct(entry) if is_theirs_to_change => ModelSheet { ..sheet, entry, status: :waiting }
    :withdraw if is_theirs_to_change => ModelSheet { ..sheet, status: :withdrawn }
    :accept if is_theirs_to_decide and sheet.status is not :accepted => ModelSheet {
      ..sheet,
      status: :accepted,
    }
    :send_back if is_theirs_to_decide and sheet.status is not :returned => ModelSheet {
      ..sheet,
      status: :returned,
    }
    else => none
  }
}

fn make_move(person: TestClient, sheet: ModelSheet, move: Move, room_ids: [Text]) {
  match move {
    :correct(entry) => {
      change = Edit.of(report_for(sheet.entry, room_ids), report_for(entry, room_ids))
      _ = person.send(Server.sheets.correct(sheet.id, change, ""))
    }
    :withdraw => withdraw_as(person, sheet.id)
    :accept => accept_as(person, sheet.id)
    :send_back => return_as(person, sheet.id)
  }
}

// Paints each day an hour at a time.
fn lux_hours(sheets: [ModelSheet], place: Place, year: Int, statuses: [Status]) -> Int {
  var total = 0
  for pick, date in dates {
    if not date.starts_with("{year}") { continue }
    var painted = List.filled(24, 0)
    for ModelSheet { entry, status, .. } in sheets {
      if entry.place != place or entry.date != pick or not statuses.has(status) { continue }
      (from, to) = spans[entry.hours]
      for hour in from..to { painted[hour] = max(painted[hour], levels[entry.lux]) }
    }

    total += painted.sum()
  }

  total
}

// The hours that a returned sheet covers, and no waiting or accepted one. No season is set here, so
// no day is missing.
fn hours_returned(sheets: [ModelSheet], place: Place, year: Int) -> Int {
  var total = 0
  for pick, date in dates {
    if not date.starts_with("{year}") { continue }
    for hour in 0..24 {
      covering = sheets.filter(it => {
        (from, to) = spans[it.entry.hours]
        it.entry.place == place and it.entry.date == pick and from <= hour < to
      })

      is_counted = covering.any(it => it.status is :waiting | :accepted)
      if covering.any(it => it.status is :returned) and not is_counted { total += 1 }
    }
  }

  total
}

fn expect_same_light(cora: TestClient, sheets: [ModelSheet], room_ids: [Text]) {
  for place in Place.all {
    for year in 2026..=2027 {
      id = room_ids[Int(place)]
      used = lux_hours(sheets, place, year, [:accepted])
      budget = cora.send(Server.room_year.get(id, year)).ledger.budget
      expect budget.accepted == used * 60
      expect budget.reported == lux_hours(sheets, place, year, [:accepted, :waiting]) * 60
      expect budget.minutes_returned == hours_returned(sheets, place, year) * 60
      rows = cora.get("/downloads/{id}/{year}").body
        .lines()[1..]
        .map(row => row.cut_last(',').1?.to_float() else panic("a row ends with its light"))
      expect rows.sum() == F64(used)
    }
  }

  expect cora.send(Server.review.waiting_count()) == sheets.count(it => it.status is :waiting)
}

test "the server agrees with a plain list of sheets" (first: Entry, second: Entry, actions: Actions)
    with scenarios {
  set_time_limit(3m)
  play(() => {
    people = [signed_in("admin"), joined("ann"), joined("bo")]
    room_ids = ["Library", "Hall"].map(name => add_room(people[0], name, 200, 150_000))
    opening: List<Action> = [:hand_in(:ann, first), :move(:cora, 0, :accept), :hand_in(:bo, second)]
    var sheets = List<ModelSheet>()
    for action in opening + actions {
      match action {
        :hand_in(guide, entry) => {
          id = people[Int(guide)].send(Server.sheets.hand_in(report_for(entry, room_ids), ""))
          sheets.push(ModelSheet { id, guide, entry, status: :waiting })
        }
        :move(who, pick, move) => {
          at = pick % sheets.size
          if moved(sheets[at], who, move) is some(next) {
            make_move(people[Int(who)], sheets[at], move, room_ids)
            sheets[at] = next
          } else {
            expect make_move(people[Int(who)], sheets[at], move, room_ids) fails e
              and e.kind is :forbidden
          }
        }
        :crash => {
          kill()
          start([])
        }
      }

      expect_same_light(people[0], sheets, room_ids)
    }
  })
}
