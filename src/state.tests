// These tests break each rule in `State.rules` on purpose. The mutations never do, so nothing else
// would notice if a rule were weakened or removed.
import time
import ../share/report { Report, Status }
import ../share/season { Exception }
import ./room { Allowance, RoomDetails }

const yesterday = time.Date { year: 2027, month: 6, day: 1 }
const today = time.Date { year: 2027, month: 6, day: 2 }
const tomorrow = time.Date { year: 2027, month: 6, day: 3 }

fn room_allowed(amounts: [Int]) -> Room {
  Room {
    details: RoomDetails { name: "Library", fabrics: "", usual_lux: 200 },
    allowances: amounts.map(lux_hours => Allowance {
      lux_hours,
      set_on: today,
      set_by: "cora",
      reason: "",
    }),
  }
}

fn sheet_by(guide_id: Str, room_id: Str = "library", date: time.Date = today) -> Sheet {
  Sheet { report: Report { room_id, date, readings: [] }, guide_id, status: :waiting, revision: 0 }
}

// Saves a sheet and a line of its history, with none of the mutations' checks.
fn save(edit db: State, id: Str, sheet: Sheet) {
  revision = db.sheets.get(id)?.revision else 0
  db.record(saved_state.fake_tx("", Moment.epoch()), id, Sheet { ..sheet, revision }, :correct, "")
}

fn house_with(first: Sheet) -> State {
  var db = State {}
  db.rooms.insert("library", room_allowed([1_000]))
  save(edit db, "first", first)
  db
}

// Cora is the conservator, and everyone else is a guide.
fn keeps_rules(user_id: Str, before: State, after: State) -> Bool {
  role: Role = if user_id == "cora" { :conservator } else { :guide }
  var tx = saved_state.fake_tx(user_id, today.start_of_day(), role.rank())
  saved_state.run_rules(before, after, edit tx)
  tx.broken_rule is none
}

// Returns whether the rules let `user_id` make this edit, in a house that has a sheet of Ann's.
fn is_allowed(user_id: Str, status: Status = :waiting, make_edit: fn(edit State)) -> Bool {
  before = house_with(Sheet { ..sheet_by("ann"), status })
  var after = copy before
  make_edit(edit after)
  keeps_rules(user_id, before, after)
}

test "only a conservator can set someone else's name" {
  expect is_allowed(each("ann", "cora"), db => db.names.put("ann", "Ann"))
  expect not is_allowed("bo", db => db.names.put("ann", "Ann"))
}

test "only a conservator can change a room or its allowance" {
  id = each("library", "hall")
  expect is_allowed("cora", db => db.rooms.put(id, room_allowed([1_000, 2_000])))
  expect not is_allowed(each("ann", ""), db => db.rooms.put(id, room_allowed([1_000, 2_000])))
}

test "a room's earlier allowances are kept" {
  expect not is_allowed("cora", db => db.rooms.put("library", room_allowed([2_000])))
  expect not is_allowed("cora", db => db.rooms.put("library", room_allowed([2_000, 1_000])))
}

test "only a conservator can change the season or the clock" {
  user_id = each("cora", "ann")
  expect is_allowed(user_id, db => db.seasons.put(2027, Season.all_year(2027)))
    == (user_id == "cora")
  expect is_allowed(user_id, db => { db.time_zone = "Europe/London" }) == (user_id == "cora")
}

test "a season lies within its own year" {
  (this_year, next_day) = (Season.all_year(2027), time.Date { year: 2028, month: 1, day: 1 })
  astray = each(
    Season.all_year(2026),
    Season { ..this_year, last_day: next_day },
    Season { ..this_year, exceptions: [Exception { date: next_day, is_open: true }] },
  )
  expect not is_allowed("cora", db => db.seasons.put(2027, astray))
}

test "only its guide can write on a sheet" {
  id = each("first", "second")
  expect is_allowed("ann", db => save(edit db, id, sheet_by("ann", date: yesterday)))
  expect not is_allowed(
    each("bo", "cora"),
    db => save(edit db, id, sheet_by("ann", date: yesterday)),
  )
  expect not is_allowed("bo", db => save(edit db, "first", sheet_by("bo")))
}

test "no sheet is for a day that hasn't come" {
  id = each("first", "second")
  expect not is_allowed("ann", db => save(edit db, id, sheet_by("ann", date: tomorrow)))
}

test "a sheet is never deleted, and each step is added to its history" {
  expect not is_allowed(each("ann", "cora"), db => db.sheets.remove("first"))
  expect not is_allowed("ann", db => db.sheets.put("second", sheet_by("ann")))
  unrecorded = Sheet { ..sheet_by("ann", date: yesterday), revision: 1 }
  expect not is_allowed("ann", db => db.sheets.put("first", unrecorded))
}

test "a sheet's history is never rewritten" {
  expect not is_allowed(each("ann", "cora"), db => db.history.remove(("first", 1)))
}

test "a sheet's room exists, and no room is deleted" {
  expect not is_allowed("ann", db => save(edit db, "second", sheet_by("ann", room_id: "attic")))
  expect not is_allowed("cora", db => db.rooms.remove("library"))
}

test "only a conservator can accept or return a sheet, or take back an acceptance" {
  (from, to): (Status, Status) = each(
    (:waiting, :accepted),
    (:waiting, :returned),
    (:accepted, :returned),
    (:accepted, :withdrawn),
  )
  user_id = each("cora", "ann", "bo")
  decided = Sheet { ..sheet_by("ann"), status: to }
  expect is_allowed(user_id, from, db => save(edit db, "first", decided)) == (user_id == "cora")
}

test "an accepted sheet's readings can't change, even if it's the conservator's own" {
  before = house_with(Sheet { ..sheet_by("cora"), status: :accepted })
  var after = copy before
  save(edit after, "first", Sheet {
    ..sheet_by("cora", date: yesterday),
    status: each(:accepted, :waiting),
  })

  expect not keeps_rules("cora", before, after)
}
