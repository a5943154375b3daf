import test_tabs { BrowserTab, css }
import server/scenarios { wait }
import ./helpers { accept_as, add_room, hand_in_as, joined, signed_in }
import ./main { play }

with scenarios, test_tabs

fn lux_hours_column(tab: BrowserTab) -> List<Text> {
  wait(1s)  // A search waits for the typing to stop.
  tab.texts(css("tbody tr > :nth-child(5)"))
}

test "the table lists the newest day first, and can be sorted, searched and filtered" {
  play(() => {
    (cora, ann, bo) = (signed_in("admin"), joined("ann"), joined("bo"))
    (library, hall) = (add_room(cora, "Library", 200, 9_000), add_room(cora, "Hall", 200, 9_000))
    accept_as(cora, hand_in_as(ann, library, "2027-02-28", [
      ("10:00", "12:00", 100), ("11:00", "12:30", 600),
    ]))
    _ = hand_in_as(bo, library, "2027-03-01", [("10:00", "11:00", 300)])
    _ = hand_in_as(ann, hall, "2027-02-27", [])

    tab = ann.open_tab("/sheets")
    expect tab.texts(css("tbody tr:nth-child(2) > *"))
      == ["Feb 28, 2027", "Library", "ann", "2 h 30 min", "1,000", "Accepted"]
    expect lux_hours_column(tab) == ["300", "1,000", "0"]
    tab.click("Only mine")
    expect lux_hours_column(tab) == ["1,000", "0"]

    tab.visit("/sheets?sort=lux_hours")
    expect lux_hours_column(tab) == ["0", "300", "1,000"]
    tab.visit("/sheets?search=bo")
    expect lux_hours_column(tab) == ["300"]
    tab.visit("/sheets?filter=status:waiting")
    expect lux_hours_column(tab) == ["300", "0"]
    tab.visit("/sheets?filter=room:{hall}")
    expect lux_hours_column(tab) == ["0"]
  })
}

// Reading a query takes time that grows as the square of its length.
test "a query that no screen would send is refused, but one with 250 rooms ticked isn't" {
  play(() => {
    (library, ann) = (add_room(signed_in("admin"), "Library", 200, 9_000), joined("ann"))
    _ = hand_in_as(ann, library, "2027-03-01", [])
    ticked = List.filled_by(249, i => "room:{i.zero_pad(library.size)},").join("")
    longest = Query { filter: "{ticked}room:{library}", search: "ann library ".repeat(40) }
    expect ann.send(Server.sheet_list.find(longest)).total == 1

    long = List.filled_by(2_000, i => "room:{i}").join(",")
    query = each(Query { filter: long }, Query { search: long }, Query { sort: long })
    expect ann.send(Server.sheet_list.find(query)) fails e and e.kind is :invalid
  })
}
