import server/scenarios { TestClient, anonymous, kill, start }
import ../share/report { Reading }
import ../share/season { clock, day }
import ./account { joined, signed_in }
import ./main { play }
import ./rooms { add_room }
import ./register

with scenarios

// Each reading is when the shutters opened, when they closed, and the lux.
pub fn report_of(room_id: Str, date: Str, readings: [(Str, Str, Int)]) -> Report {
  var rows = List<Reading>()
  for id, reading in readings {
    (opened, closed, lux) = reading
    rows.push(Reading { id, opened: clock(opened), closed: clock(closed), lux })
  }

  Report { room_id, date: day(date), readings: rows }
}

pub fn hand_in_as(
  guide: TestClient,
  room_id: Str,
  date: Str,
  readings: [(Str, Str, Int)],
  note: Str = "",
) -> Text {
  guide.send(Server.sheets.hand_in(report_of(room_id, date, readings), note))
}

test "a sheet is handed in once, even if it's sent again after the server is killed" {
  play(() => {
    library = add_room(signed_in("admin"), "Library", 200, 150_000)
    ann = joined("ann").with_header("idempotency-key", "first-sheet")
    id = hand_in_as(ann, library, "2027-03-01", [("10:00", "12:00", 180)])
    kill()
    start([])
    expect hand_in_as(ann, library, "2027-03-01", [("10:00", "12:00", 180)]) == id
    saved = ann.send(Server.register.one(id)).sheet
    expect saved.guide == "ann" and saved.room == "Library" and saved.status is :waiting
  })
}

test "a sheet is refused for tomorrow, for a year long gone, or for a room that isn't there" {
  play(() => {
    (library, ann) = (add_room(signed_in("admin"), "Library", 200, 150_000), joined("ann"))
    expect hand_in_as(ann, library, "2027-03-02", []) fails e
      and e.message == "That day hasn't come yet."
    expect hand_in_as(ann, library, "2025-12-31", []) fails e and e.message.contains("last year")
    expect hand_in_as(ann, "attic", "2027-03-01", []) fails e and e.message == "Choose a room."
    expect hand_in_as(anonymous(), library, "2027-03-01", []) fails e and e.kind is :signed_out
    _ = hand_in_as(ann, library, "2026-01-01", [])
  })
}

test "a note is read by its guide and the conservator, and not by another guide" {
  play(() => {
    (cora, ann, bo) = (signed_in("admin"), joined("ann"), joined("bo"))
    id = hand_in_as(ann, add_room(cora, "Library", 200, 150_000), "2027-03-01", [], note: "Sorry")
    for reader in [ann, cora] {
      expect reader.send(Server.register.one(id)).history.map(it => it.remark) == ["Sorry"]
    }

    expect bo.send(Server.register.one(id)).history.is_empty()
  })
}

test "shutters that close at 00:00 were open until midnight" {
  spells = report_of("library", "2027-03-01", [("22:30", "00:00", 40)]).spells()
  expect spells.map(spell => spell.minutes()) == [90]
}
