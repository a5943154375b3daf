import test_tabs { BrowserTab, css }
import server/scenarios { anonymous, kill, start, wait }
import ./helpers { add_room, day, hand_in_as, joined, report_of, signed_in }
import ./main { play }
import ./register
import ./rooms

with scenarios

test "a sheet is handed in once, even if it's sent again after the server is killed" {
  play(() => {
    library = add_room(signed_in("admin"), "Library", 200, 150_000)
    ann = joined("ann").with_header("idempotency-key", "first-sheet")
    id = hand_in_as(ann, library, "2027-03-01", [("10:00", "12:00", 180)])
    kill()
    start([])
    expect hand_in_as(ann, library, "2027-03-01", [("10:00", "12:00", 180)]) == id
    saved = ann.send(Server.register.one(id)).sheet
    expect saved.guide == "ann" and saved.room == "Library" and saved.status is :waiting
  })
}

test "a sheet is refused for tomorrow, for a year long gone, or for a room that isn't there" {
  play(() => {
    (library, ann) = (add_room(signed_in("admin"), "Library", 200, 150_000), joined("ann"))
    expect hand_in_as(ann, library, "2027-03-02", []) fails e
      and e.message == "That day hasn't come yet."
    expect hand_in_as(ann, library, "2025-12-31", []) fails e and e.message.contains("last year")
    expect hand_in_as(ann, "attic", "2027-03-01", []) fails e and e.message == "Choose a room."
    expect hand_in_as(anonymous(), library, "2027-03-01", []) fails e and e.kind is :signed_out
    _ = hand_in_as(ann, library, "2026-01-01", [])
  })
}

test "a correction can't move a sheet to a day or a room that a new one couldn't have" {
  play(() => {
    (cora, ann) = (signed_in("admin"), joined("ann"))
    (library, cellar) = (add_room(cora, "Library", 200, 9_000), add_room(cora, "Cellar", 50, 9_000))
    cora.send(Server.rooms.set_retired(cellar, true))
    saved = report_of(library, "2027-03-01", [])
    id = ann.send(Server.sheets.hand_in(saved, ""))
    for (moved, field) in [
      (report_of(library, "2027-03-02", []), "date"),
      (report_of(library, "2025-12-31", []), "date"),
      (report_of("attic", "2027-03-01", []), "room_id"),
      (report_of(cellar, "2027-03-01", []), "room_id"),
    ] {
      expect ann.send(Server.sheets.correct(id, Edit.of(saved, moved), "")) fails e
        and e.field == field
    }
  })
}

test "a correction from an old screen doesn't overwrite a newer one" {
  play(() => {
    (library, ann) = (add_room(signed_in("admin"), "Library", 200, 9_000), joined("ann"))
    versions =
      [100, 200, 300].map(lux => report_of(library, "2027-03-01", [("10:00", "11:00", lux)]))
    id = ann.send(Server.sheets.hand_in(versions[0], ""))
    _ = ann.send(Server.sheets.correct(id, Edit.of(versions[0], versions[1]), ""))
    expect ann.send(Server.sheets.correct(id, Edit.of(versions[0], versions[2]), "")) fails e
      and e.code == "changed_elsewhere"
    expect ann.send(Server.register.one(id)).sheet.report == versions[1]
  })
}

test "a note is read by its guide and the conservator, and not by another guide" {
  play(() => {
    (cora, ann, bo) = (signed_in("admin"), joined("ann"), joined("bo"))
    id = hand_in_as(ann, add_room(cora, "Library", 200, 150_000), "2027-03-01", [], note: "Sorry")
    for reader in [ann, cora] {
      expect reader.send(Server.register.one(id)).history.map(it => it.remark) == ["Sorry"]
    }

    expect bo.send(Server.register.one(id)).history.is_empty()
  })
}

test "shutters that close at 00:00 were open until midnight" {
  spells = report_of("library", "2027-03-01", [("22:30", "00:00", 40)]).spells()
  expect spells.map(spell => spell.minutes()) == [90]
}

test "seconds are dropped from a reading's times" {
  spells = report_of("library", "2027-03-01", [("10:00:59", "10:30:01", 40)]).spells()
  expect spells.map(spell => (spell.from, spell.to)) == [(600, 630)]
}

// ## Through the page

fn type_reading(tab: BrowserTab, number: Int, reading: (Str, Str, Str)) {
  row: Text = "[aria-label='Reading {number}']"
  for i, typed in [reading.0, reading.1, reading.2] {
    tab.type(css("{row} > div:nth-of-type({i + 1}) input"), typed)
  }
}

test "a guide sees how their readings overlap another's, and hands them in" with test_tabs {
  play(() => {
    (library, ann) = (add_room(signed_in("admin"), "Library", 200, 150_000), joined("ann"))
    _ = hand_in_as(joined("bo"), library, "2027-03-01", [("12:00", "15:00", 300)])
    tab = ann.open_tab("/hand-in")
    tab.type("Room", "Library")
    type_reading(tab, 1, ("09:00", "13:00", "100"))
    tab.click("Add a reading")
    expect tab.value(css("[aria-label='Reading 2'] > div:first-child input")) == "13:00"
    type_reading(tab, 2, ("14:30", "16:00", "500"))

    // Together that's 3 h at 100 lux, 2.5 h at 300 and 1.5 h at 500.
    expect tab.texts(css(".lane small")) == ["1,150 lux-hours", "900 lux-hours", "1,800 lux-hours"]
    expect tab.texts(css(".together .spell")) == ["100", "300", "500"]
    expect tab.count(css(".together [aria-label='12:00 PM to 2:30 PM at 300 lux']")) == 1

    tab.click("Hand it in")
    saved = ann.send(Server.register.on_day(library, day("2027-03-01")))
    expect saved[1].report.readings.map(it => it.lux) == [100, 500] and tab.address() == "/"
  })
}

test "each mistake on a sheet is explained, and what was typed stays" with test_tabs {
  play(() => {
    library = add_room(signed_in("admin"), "Library", 200, 150_000)
    tab = joined("ann").open_tab("/hand-in?room={library}")
    (date, reading, message) = each(
      ("2027-03-01", ("14:00", "11:00", "90"), "The shutters have to open before they close."),
      ("2027-03-01", ("10:00", "11:00", "0"), "Enter a whole number of lux, from 1 to 150,000."),
      ("2027-03-02", ("10:00", "11:00", "90"), "That day hasn't come yet."),
    )

    tab.type("Day", date)
    type_reading(tab, 1, reading)
    tab.click("Hand it in")
    expect tab.has_text(css("main"), message) and tab.value("Opened") == reading.0
  })
}

test "a guide who has reached a limit is told so, and what was typed stays" with test_tabs {
  play(() => {
    (library, ann) = (add_room(signed_in("admin"), "Library", 200, 150_000), joined("ann"))
    for _ in 0..24 { _ = hand_in_as(ann, library, "2027-03-01", []) }
    tab = ann.open_tab("/hand-in?room={library}")
    type_reading(tab, 1, ("10:00", "11:00", "90"))
    tab.click("Hand it in")
    expect tab.has_text(css("main"), "You have 24 sheets waiting") and tab.value("Lux") == "90"
  })
}

test "a sheet for a closed day is saved once, whatever the network does" with test_tabs {
  play(() => {
    (library, ann) = (add_room(signed_in("admin"), "Library", 200, 150_000), joined("ann"))
    tab = ann.open_tab("/hand-in?room={library}&date=2027-02-20")
    tab.click("They stayed closed")
    tab.set_network(each(:lost_request(1), :lost_reply(1), :repeat(5s)))
    tab.click("Hand it in")
    wait(45s)
    saved = ann.send(Server.register.on_day(library, day("2027-02-20")))
    expect saved.size == 1 and saved[0].report.readings.is_empty()
  })
}

test "a sheet that's being written at midnight keeps its day and its readings" with test_tabs {
  play(() => {
    (library, ann) = (add_room(signed_in("admin"), "Library", 200, 150_000), joined("ann"))
    wait(14h + 50m)
    tab = ann.open_tab("/hand-in?room={library}")
    type_reading(tab, 1, ("19:00", "21:00", "40"))
    wait(1h)
    expect tab.value("Day") == "2027-03-01" and tab.value("Lux") == "40"
  })
}
