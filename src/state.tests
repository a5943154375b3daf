// These tests break each rule in `State.rules` on purpose. The mutations never do, so nothing else
// would notice if a rule were weakened or removed. Each says which rule has to refuse the change,
// since another might hide that this one is gone.
import calls { Edit }
import time
import server/backend
import server/saved_state { Tx }
import ../share/report { Report, Status }
import ../share/season { Exception }
import ./account
import ./helpers { booking, rest }
import ./room { Allowance, RoomDetails }
import ./rooms
import ./sheets

const yesterday = time.Date { year: 2027, month: 6, day: 1 }
const today = time.Date { year: 2027, month: 6, day: 2 }
const tomorrow = time.Date { year: 2027, month: 6, day: 3 }

fn room_allowed(amounts: [Int], name: Str = "Library") -> Room {
  Room {
    details: RoomDetails { name, fabrics: "", usual_lux: 200 },
    allowances: amounts.map(lux_hours => Allowance {
      lux_hours,
      set_on: today,
      set_by: "cora",
      reason: "The silk is splitting.",
    }),
  }
}

fn sheet_by(
  guide_id: Str,
  status: Status = :waiting,
  room_id: Str = "library",
  date: time.Date = today,
) -> Sheet {
  Sheet { report: Report { room_id, date, readings: [] }, guide_id, status, revision: 0 }
}

// Cora is the conservator, and everyone else is a guide.
fn tx_of(user_id: Str) -> Tx {
  role: Role = if user_id == "cora" { :conservator } else { :guide }
  saved_state.fake_tx(user_id, today.start_of_day(), role.rank())
}

// Saves a sheet and a true line of its history, with none of the mutations' checks.
fn save(edit db: State, tx: Tx, id: Str, sheet: Sheet) {
  revision = db.sheets.get(id)?.revision else 0
  step: Step = match sheet.status {
    :waiting => if revision == 0 { :hand_in } else { :correct }
    :accepted => :accept
    :returned => :send_back
    :withdrawn => :withdraw
  }

  db.record(tx, id, Sheet { ..sheet, revision }, step, "A remark")
}

// Makes an edit as `user_id`, in a house with one sheet. Returns the name of the first rule that it
// breaks, or "allowed".
fn verdict(user_id: Str, first: Sheet = sheet_by("ann"), make_edit: fn(edit State, Tx)) -> Text {
  var before = State {}
  before.rooms.insert("library", room_allowed([1_000]))
  before.rooms.insert("cellar", Room { ..room_allowed([1_000], name: "Cellar"), is_retired: true })
  save(edit before, tx_of(first.guide_id), "first", first)
  verdict_from(before, user_id, make_edit)
}

fn verdict_from(before: State, user_id: Str, make_edit: fn(edit State, Tx)) -> Text {
  var after = copy before, tx = tx_of(user_id)
  make_edit(edit after, tx)
  saved_state.run_rules(before, after, edit tx)
  if tx.broken_rule is some(rule) { "{rule.text()}" } else { "allowed" }
}

// The verdict on replacing that sheet.
fn verdict_on_step(user_id: Str, from: Sheet, to: Sheet) -> Text {
  verdict(user_id, from, (db, tx) => save(edit db, tx, "first", to))
}

test "only a conservator can set someone else's name" {
  expect verdict(each("ann", "cora"), (db, _) => db.names.put("ann", "Ann")) == "allowed"
  expect verdict("bo", (db, _) => db.names.put("ann", "Ann")).contains("someone else's name")
}

test "nobody is given another's name" {
  expect verdict("cora", (db, _) => {
    db.names.put("ann", "Ann Okafor")
    db.names.put("bo", "ann  okafor")
  }) == "nobody is given another's name"
}

test "no new or changed name is blank, or has a direction control" {
  (name, id) = (each("\u{2800}", "\u{202e}nna"), each("library", "hall"))
  expect verdict("cora", (db, _) => db.names.put("bo", name)).starts_with("no new or changed name")
  expect verdict("cora", (db, _) => db.rooms.put(id, room_allowed([1_000], name: name)))
    .starts_with("no new or changed name")
}

// The names of guides and of rooms, which are also their ids.
const earlier_names: [Str] = ["ann", "ann\u{2800}", "\u{202e}nna", "\u{2800}"]

fn from_an_earlier_release() -> State {
  var db = State {}
  for name in earlier_names {
    db.names.put(name, name)
    db.rooms.put(name, room_allowed([1_000], name: name))
  }

  db
}

test "a name that's already saved can be kept, and doesn't block its guide or its room" {
  (before, name) = (from_an_earlier_release(), each(earlier_names))
  expect verdict_from(before, name, (db, tx) => {
    var own = copy tx
    user = backend.fake_user(name)
    _ = sheets.hand_in(user, edit db, edit own, sheet_by(name, room_id: name).report, "")
    _ = account.rename(user, edit db, Edit.of(name, name))
  }) == "allowed"

  expect verdict_from(before, "cora", (db, _) => {
    rooms.check_name(db, name, name)
    _ = db.rooms.update(name, room => { room.details.usual_lux = 50 })
  }) == "allowed"
}

test "an invitation is only open while its sender is a conservator, and isn't disabled" {
  (role, is_disabled, is_withdrawn) = (each(Role.all), each(false, true), each(false, true))
  var after = State {}, tx = tx_of("cora")
  dan = members.add_account(edit tx, "dan@example.com", members.no_password(), database)
  eve = members.add_account(edit tx, "eve@example.com", members.no_password(), database)
  members.set_role(edit tx, dan.id, role.rank(), members.allowed_by_app(), database)
  if is_disabled {
    members.disable(edit tx, dan.id, members.allowed_by_app(), database)
  }

  if is_withdrawn {
    members.withdraw_invitation(edit tx, eve.id, members.allowed_by_app(), database)
  }

  after.invited_by.put(eve.id, dan.id)
  saved_state.run_rules(after, after, edit tx)
  if role is :conservator and not is_disabled and not is_withdrawn {
    expect tx.broken_rule is none
  } else {
    expect tx.broken_rule is some(rule)
      and "{rule.text()}".starts_with("an invitation is only open")
  }
}

test "only a conservator can change a room or its allowance" {
  id = each("library", "hall")
  room = room_allowed([1_000, 2_000], name: id)
  expect verdict("cora", (db, _) => db.rooms.put(id, room)) == "allowed"
  expect verdict(each("ann", ""), (db, _) => db.rooms.put(id, room)).contains("change a room")
}

test "no two rooms have the same name, even if one is retired" {
  (id, name) =
    each(("hall", " library"), ("hall", "Cellar"), ("hall", "Cel\u{ad}lar"), ("library", "CELLAR"))
  expect verdict("cora", (db, _) => db.rooms.put(id, room_allowed([1_000], name: name)))
    == "no two rooms have the same name"
}

test "a room's earlier allowances are kept" {
  room = each(room_allowed([2_000]), room_allowed([2_000, 1_000]))
  expect verdict("cora", (db, _) => db.rooms.put("library", room)).contains("earlier allowances")
}

test "a new allowance says who really set it, on what day, and why" {
  (id, position) = each(("library", 1), ("hall", 0), ("hall", 1))
  var room = room_allowed([1_000, 2_000], name: id)
  true_one = copy room.allowances[position]
  room.allowances[position] = each(
    Allowance { ..true_one, set_by: "di" },
    Allowance { ..true_one, set_on: yesterday },
    Allowance { ..true_one, set_on: tomorrow },
    Allowance { ..true_one, set_on: time.Date { year: 2026, month: 12, day: 31 } },
  )
  expect verdict("cora", (db, _) => db.rooms.put(id, room)).contains("who really set it")
}

test "only a room's first allowance may have no reason" {
  var unexplained = room_allowed([1_000, 2_000]), first = room_allowed([1_000], name: "Hall")
  unexplained.allowances[1].reason = each("", " ")
  first.allowances[0].reason = ""
  expect verdict("cora", (db, _) => db.rooms.put("library", unexplained)).contains("and why")
  expect verdict("cora", (db, _) => db.rooms.put("hall", first)) == "allowed"
}

test "only a conservator can change the season or the clock" {
  (user_id, expected) = each(("cora", "allowed"), ("ann", "the season or the clock"))
  expect verdict(user_id, (db, _) => db.seasons.put(2027, Season.all_year(2027))).contains(expected)
  expect verdict(user_id, (db, _) => { db.time_zone = "Europe/London" }).contains(expected)
}

test "a season lies within its own year" {
  (this_year, next_day) = (Season.all_year(2027), time.Date { year: 2028, month: 1, day: 1 })
  astray = each(
    Season { ..this_year, first_day: time.Date { year: 2026, month: 12, day: 31 } },
    Season.all_year(2026),
    Season { ..this_year, last_day: next_day },
    Season { ..this_year, exceptions: [Exception { date: next_day, is_open: true }] },
  )
  expect verdict("cora", (db, _) => db.seasons.put(2027, astray)).contains("its own year")
}

test "only its guide can write on a sheet" {
  (id, anns) = (each("first", "second"), sheet_by("ann", date: yesterday))
  expect verdict("ann", (db, tx) => save(edit db, tx, id, anns)) == "allowed"
  expect verdict(each("bo", "cora"), (db, tx) => save(edit db, tx, id, anns)).contains("can write")
  expect verdict_on_step("bo", sheet_by("ann"), sheet_by("bo")).contains("can write")
}

test "no sheet is for a day that hasn't come" {
  (id, early) = (each("first", "second"), sheet_by("ann", date: tomorrow))
  expect verdict("ann", (db, tx) => save(edit db, tx, id, early)).contains("hasn't come")
}

test "a sheet is never deleted, and each step is added to its history" {
  rule = "a sheet is never deleted, and each step is added to its history"
  expect verdict(each("ann", "cora"), (db, _) => db.sheets.remove("first")) == rule
  expect verdict("ann", (db, _) => db.sheets.put("second", sheet_by("ann"))) == rule
  unrecorded = Sheet { ..sheet_by("ann", date: yesterday), revision: each(1, 2) }
  expect verdict("ann", (db, _) => db.sheets.put("first", unrecorded)) == rule
}

test "a sheet's revisions go up one at a time" {
  skipping = Sheet { ..sheet_by("ann"), revision: each(-1, 2) }
  expect verdict("ann", (db, tx) => db.record(tx, "first", skipping, :correct, ""))
    .contains("each step is added")
}

test "a sheet's history is never rewritten" {
  expect verdict(each("ann", "cora"), (db, _) => db.history.remove(("first", 1)))
    .contains("never rewritten")
}

test "a sheet's room exists, and no room is deleted" {
  rule = "a sheet's room exists, and no room is deleted"
  expect verdict("ann", (db, tx) => save(edit db, tx, "second", sheet_by("ann", room_id: "attic")))
    == rule
  expect verdict("cora", (db, _) => db.rooms.remove(each("library", "cellar"))) == rule
}

test "a retired room takes no new sheets, though one that it has can be corrected" {
  (id, retired) = (each("first", "second"), sheet_by("ann", room_id: "cellar"))
  expect verdict("ann", (db, tx) => save(edit db, tx, id, retired)).contains("retired room")
  expect verdict_on_step("ann", retired, sheet_by("ann", room_id: "cellar", date: yesterday))
    == "allowed"
}

// ## Who may take each step

test "only a conservator can accept or return a sheet, or take back an acceptance" {
  (from, to): (Status, Status) = each(
    (:waiting, :accepted),
    (:waiting, :returned),
    (:accepted, :returned),
    (:returned, :accepted),
  )
  (was, decided) = (sheet_by("ann", from), sheet_by("ann", to))
  expect verdict_on_step("cora", was, decided) == "allowed"
  expect verdict_on_step(each("ann", "bo"), was, decided).contains("accept or return")
}

test "only its guide can correct or withdraw a sheet" {
  (was, next) =
    (sheet_by("ann", each(:waiting, :returned)), sheet_by("ann", each(:waiting, :withdrawn)))
  expect verdict_on_step("ann", was, next) == "allowed"
  expect verdict_on_step(each("bo", "cora"), was, next).contains("correct or withdraw")
}

test "nobody can correct or withdraw an accepted sheet, even if it's the conservator's own" {
  (owner, to): (Str, Status) = (each("ann", "cora"), each(:waiting, :withdrawn))
  (was, next) = (sheet_by(owner, :accepted), sheet_by(owner, to))
  expect verdict_on_step("cora", was, next).contains("correct or withdraw")
  expect verdict_on_step(each("ann", "bo"), was, next).contains("take back an acceptance")
}

test "a withdrawal is final" {
  (user_id, to): (Str, Status) =
    each(("ann", :waiting), ("ann", :withdrawn), ("cora", :accepted), ("cora", :returned))
  expect verdict_on_step(user_id, sheet_by("ann", :withdrawn), sheet_by("ann", to))
    == "a withdrawal is final"
}

test "an accepted sheet's readings can't change, even if it's the conservator's own" {
  (from, to): (Status, Status) =
    each((:accepted, :accepted), (:accepted, :returned), (:waiting, :accepted))
  rewritten = sheet_by("cora", to, date: yesterday)
  expect verdict_on_step("cora", sheet_by("cora", from), rewritten)
    .contains("readings can't change")
  expect verdict_on_step("cora", sheet_by("cora", :accepted), sheet_by("cora", date: yesterday))
    .contains("correct or withdraw")
}

// ## Limits

// The verdict on its guide saving `next`, in a house that has `count` copies of `earlier`. Their
// ids are "0", "1" and so on.
fn verdict_after(count: Int, earlier: Sheet, id: Str, next: Sheet) -> Text {
  var before = State {}
  before.rooms.insert("library", room_allowed([1_000]))
  for i in 0..count { save(edit before, tx_of(earlier.guide_id), "{i}", earlier) }
  verdict_from(before, next.guide_id, (db, tx) => save(edit db, tx, id, next))
}

test "a guide can only have so many sheets waiting for one room and day" {
  anns = sheet_by("ann")
  expect verdict_after(23, anns, "new", anns) == "allowed"
  expect verdict_after(24, anns, "new", anns).contains("24 sheets waiting")
  expect verdict_after(24, sheet_by("ann", :accepted), "new", anns) == "allowed"
  expect verdict_after(24, anns, "new", each(sheet_by("bo"), sheet_by("ann", date: yesterday)))
    == "allowed"
}

test "a guide can only have so many sheets for a year that haven't been accepted" {
  (anns, earlier) = (sheet_by("ann"), sheet_by("ann", each(:returned, :withdrawn)))
  expect verdict_after(2_000, earlier, "new", anns).contains("haven't been accepted")
  expect verdict_after(2_000, sheet_by("ann", :accepted), "new", anns) == "allowed"
}

test "a guide who is over the limits can still correct or withdraw, and a conservator has none" {
  expect verdict_after(2_001, sheet_by("ann"), "0", sheet_by("ann", each(:waiting, :withdrawn)))
    == "allowed"
  expect verdict_after(2_001, sheet_by("cora"), "new", sheet_by("cora")) == "allowed"
}

// ## What the history says

const true_history = "a step in a sheet's history says who really took it, when, and what they did"

test "a step can't be put in someone else's name, or at another time" {
  (accepted, now) = (Sheet { ..sheet_by("ann", :accepted), revision: 1 }, today.start_of_day())
  forged = each(saved_state.fake_tx("di", now), saved_state.fake_tx("cora", now - 1m))
  expect verdict("cora", (db, _) => db.record(forged, "first", accepted, :accept, ""))
    == true_history
}

test "a step can't be called what it wasn't" {
  (id, status, true_step): (Str, Status, Step) = each(
    ("second", :waiting, :hand_in),
    ("first", :waiting, :correct),
    ("first", :withdrawn, :withdraw),
    ("first", :accepted, :accept),
    ("first", :returned, :send_back),
  )
  sheet = Sheet { ..sheet_by("cora", status), revision: if id == "first" { 1 } else { 0 } }
  for step in Step.all {
    expect verdict("cora", sheet_by("cora"), (db, tx) => db.record(tx, id, sheet, step, "A remark"))
      == if step == true_step { "allowed" } else { true_history }
  }
}

test "a withdrawal or a return can't hide a correction" {
  rewritten = sheet_by("cora", each(:withdrawn, :returned), date: yesterday)
  expect verdict_on_step("cora", sheet_by("cora"), rewritten) == true_history
}

test "a return has to have a reason" {
  returned = Sheet { ..sheet_by("ann", :returned), revision: 1 }
  expect verdict("cora", (db, tx) => db.record(tx, "first", returned, :send_back, each("", " ")))
    == true_history
}

test "a step that never happened can't be added to a history" {
  event = Event { step: :correct, user_id: "ann", at: today.start_of_day(), remark: "" }
  key: (Text, Int) = each(("first", 0), ("first", 2), ("second", 1))
  expect verdict("ann", (db, _) => db.history.insert(key, Private("ann", event))) == true_history
}

test "a step can't be made readable by another guide" {
  reason = Event { step: :send_back, user_id: "cora", at: today.start_of_day(), remark: "Too dim" }
  expect verdict("cora", (db, _) => {
    db.sheets.put("first", Sheet { ..sheet_by("ann", :returned), revision: 2 })
    db.history.insert(("first", 2), Private("bo", reason))
  }).contains("each step is added")
}

// ## Plans

fn plan_by(user_id: Str, revision: Int, year: Int = 2027) -> Plan {
  Plan {
    room_id: "library",
    details: rest("{year}-07-01", "{year}-07-02"),
    is_cancelled: false,
    revision,
    changed_by: user_id,
    changed_at: today.start_of_day(),
  }
}

// The verdict on replacing a plan. It's none before it's made, and after it's deleted.
fn verdict_on_plan(user_id: Str, from: Plan?, to: Plan?) -> Text {
  var before = State {}
  before.rooms.insert("library", room_allowed([1_000]))
  before.rooms.insert("hall", room_allowed([1_000], name: "Hall"))
  before.rooms.insert("cellar", Room { ..room_allowed([1_000], name: "Cellar"), is_retired: true })
  if from is some(saved) { before.plans.insert("plan", saved) }
  verdict_from(before, user_id, (db, _) => {
    if to is some(saved) { db.plans.put("plan", saved) } else { db.plans.remove("plan") }
  })
}

test "only a conservator can make, change or cancel a plan" {
  (user_id, from) = (each("cora", "ann", ""), each(none, some(plan_by("cora", 1))))
  to = Plan { ..plan_by(user_id, (from?.revision else 0) + 1), is_cancelled: each(false, true) }
  expect verdict_on_plan(user_id, from, to)
    == if user_id == "cora" {
      "allowed"
    } else {
      "only a conservator can make, change or cancel a plan"
    }
}

test "a plan can't change once it's cancelled or its year is over" {
  from = each(Plan { ..plan_by("cora", 1), is_cancelled: true }, plan_by("cora", 1, year: 2026))
  expect verdict_on_plan("cora", from, plan_by("cora", 2)).contains("once it's cancelled")
}

test "a plan is for this year or next, and for a room that's in use" {
  expect verdict_on_plan("cora", none, plan_by("cora", 1, year: 2028)) == "allowed"
  to = each(
    plan_by("cora", 1, year: 2026),
    plan_by("cora", 1, year: 2029),
    Plan { ..plan_by("cora", 1), room_id: "cellar" },
    Plan { ..plan_by("cora", 1), room_id: "nowhere" },
  )
  expect verdict_on_plan("cora", none, to).contains("this year or next")
}

test "a plan is never deleted or moved, and says who really last changed it, and when" {
  to: Plan? = each(
    none,
    some(Plan { ..plan_by("cora", 2), room_id: "hall" }),
    some(Plan { ..plan_by("cora", 2), changed_at: yesterday.start_of_day() }),
    some(plan_by("dan", 2)),
    some(plan_by("cora", 1, year: 2028)),
  )
  expect verdict_on_plan("cora", plan_by("cora", 1), to).contains("never deleted or moved")
}

test "nobody books light that the room can't afford" {
  expect verdict_on_plan("cora", none, booked_at(1_000, 1)) == "allowed"
  expect verdict_on_plan("cora", none, booked_at(1_001, 1)).contains("can't afford")
  expect verdict_on_plan("cora", booked_at(2_000, 1), booked_at(2_000, 2)) == "allowed"
  expect verdict_on_plan("cora", booked_at(2_000, 1), booked_at(2_001, 2)).contains("can't afford")
}

fn booked_at(lux: Int, revision: Int) -> Plan {
  details = booking("Filming", "2027-07-01", "2027-07-01", ("10:00", "11:00", lux))
  Plan { ..plan_by("cora", revision), details }
}
