import test_tabs { css }
import server/scenarios { anonymous }
import ./account { joined, signed_in }
import ./main { play }
import ./review { accept_as }
import ./rooms { add_room }
import ./sheets { hand_in_as }

test "the spreadsheet has each accepted minute once, and isn't for visitors"
    with scenarios, test_tabs {
  play(() => {
    (cora, ann) = (signed_in("admin"), joined("ann"))
    id = add_room(cora, "Library", 200, 9_000)
    accept_as(cora, hand_in_as(ann, id, "2027-02-28", [("09:05", "12:00", 100)]))
    accept_as(cora, hand_in_as(ann, id, "2027-02-28", [("11:00", "12:30", 300)]))
    _ = hand_in_as(ann, id, "2027-03-01", [("10:00", "11:00", 300)])

    address = cora.open_tab("/rooms/{id}").attribute(css("a[download]"), "href") else ""
    expect cora.get(address).body.lines()[1..] == [
      "Library,2027-02-28,09:05,11:00,100,115,191.67",
      "Library,2027-02-28,11:00,12:30,300,90,450.00",
    ]
    expect anonymous().get(address).status() == 401
  })
}
