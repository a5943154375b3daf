import test_tabs { css }
import server/scenarios { anonymous }
import ./helpers { accept_as, add_room, hand_in_as, joined, signed_in }
import ./main { play }

test "the spreadsheet has each accepted minute once, and isn't for visitors"
    with scenarios, test_tabs {
  play(() => {
    (cora, ann) = (signed_in("admin"), joined("ann"))
    id = add_room(cora, "Library", 200, 9_000)
    accept_as(cora, hand_in_as(ann, id, "2027-02-28", [("09:05", "12:00", 100)]))
    accept_as(cora, hand_in_as(ann, id, "2027-02-28", [("11:00", "12:30", 300)]))
    _ = hand_in_as(ann, id, "2027-03-01", [("10:00", "11:00", 300)])

    address = cora.open_tab("/rooms/{id}").attribute(css("a[download]"), "href") else ""
    expect cora.get(address).body.lines()[1..] == [
      "Library,2027-02-28,09:05,11:00,100,115,191.67",
      "Library,2027-02-28,11:00,12:30,300,90,450.00",
    ]
    expect anonymous().get(address).status() == 401
  })
}

test "the spreadsheet's rows are just that year's, in order, and have no notes" with scenarios {
  play(() => {
    cora = signed_in("admin")
    id = add_room(cora, "Library", 200, 9_000)
    for (date, reading) in [
      ("2026-12-31", ("22:00", "00:00", 30)),
      ("2027-01-01", ("00:00", "01:00", 30)),
      ("2026-01-01", ("12:00", "13:00", 300)),
      ("2026-01-01", ("10:00", "15:00", 60)),
    ] {
      accept_as(cora, hand_in_as(cora, id, date, [reading], note: "Not for the guides"))
    }

    expect joined("bo").get("/downloads/{id}/2026").body.lines()[1..] == [
      "Library,2026-01-01,10:00,12:00,60,120,120.00",
      "Library,2026-01-01,12:00,13:00,300,60,300.00",
      "Library,2026-01-01,13:00,15:00,60,120,120.00",
      "Library,2026-12-31,22:00,24:00,30,120,60.00",
    ]
  })
}
