// These tests break each rule in `State.rules` on purpose. The mutations never do, so nothing else
// would notice if a rule were weakened or removed.
import time
import ./room { Allowance, RoomDetails }

const today = time.Date { year: 2027, month: 6, day: 1 }

fn room_allowed(amounts: [Int]) -> Room {
  Room {
    details: RoomDetails { name: "Library", fabrics: "", usual_lux: 200 },
    allowances: amounts.map(lux_hours => Allowance {
      lux_hours,
      set_on: today,
      set_by: "cora",
      reason: "",
    }),
  }
}

// Returns whether the rules let `user_id` make this edit, in a house that has a library. Cora is
// the conservator, and everyone else is a guide.
fn is_allowed(user_id: Str, make_edit: fn(edit State)) -> Bool {
  var before = State {}
  before.rooms.insert("library", room_allowed([1_000]))
  role: Role = if user_id == "cora" { :conservator } else { :guide }
  var after = copy before, tx = saved_state.fake_tx(user_id, today.start_of_day(), role.rank())
  make_edit(edit after)
  saved_state.run_rules(before, after, edit tx)
  tx.broken_rule is none
}

test "only a conservator can set someone else's name" {
  expect is_allowed(each("ann", "cora"), db => db.names.put("ann", "Ann"))
  expect not is_allowed("bo", db => db.names.put("ann", "Ann"))
}

test "only a conservator can change a room or its allowance" {
  id = each("library", "hall")
  expect is_allowed("cora", db => db.rooms.put(id, room_allowed([1_000, 2_000])))
  expect not is_allowed(each("ann", ""), db => db.rooms.put(id, room_allowed([1_000, 2_000])))
}

test "only a conservator can change the season or the clock" {
  user_id = each("cora", "ann")
  expect is_allowed(user_id, db => db.seasons.put(2027, Season.all_year(2027)))
    == (user_id == "cora")
  expect is_allowed(user_id, db => { db.time_zone = "Europe/London" }) == (user_id == "cora")
}
