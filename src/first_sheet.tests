// Which days are missing in a room that has a sheet from before it was added.
import calls { Edit }
import test_tabs { css }
import server/scenarios
import ./helpers {
  accept_as, add_room, joined, Library, open_daily_until, report_of, return_as, signed_in,
  skip_days, withdraw_as,
}
import ./main { play }
import ./sheets

with scenarios, test_tabs

fn added_on_march_5() -> Library {
  (cora, ann) = (signed_in("admin"), joined("ann"))
  open_daily_until(cora, "2027-03-10")
  skip_days(4)
  Library { id: add_room(cora, "Library", 100, 4_000), cora, ann }
}

// The hours, anything that's set aside, and then the missing days.
fn on_its_page(library: Library) -> List<Text> {
  tab = library.ann.open_tab("/rooms/{library.id}")
  shown = tab.texts(css(".daily-hours strong, .set-aside, .gaps a"))
  tab.close()
  shown
}

test "a room's first sheet is still its first when it's returned, but not once it's withdrawn" {
  play(() => {
    library = added_on_march_5()
    expect on_its_page(library) == ["6 h 30 min"]

    report = report_of(library.id, "2027-03-01", [("10:00", "14:00", 100)])
    id = library.ann.send(Server.sheets.hand_in(report, ""))
    accept_as(library.cora, id)
    return_as(library.cora, id)
    expect on_its_page(library) == ["4 h", "Thu, Mar 4", "Wed, Mar 3", "Tue, Mar 2", "Mon, Mar 1"]

    _ = library.ann.send(Server.sheets.correct(id, Edit.of(report, report), ""))
    expect on_its_page(library) == ["4 h", "Thu, Mar 4", "Wed, Mar 3", "Tue, Mar 2"]

    withdraw_as(library.ann, id)
    expect on_its_page(library) == ["6 h 30 min"]
  })
}
