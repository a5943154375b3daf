// Which days are missing in a room that has a sheet from before it was added.
import calls { Edit }
import test_tabs
import server/scenarios
import ./helpers { accept_as, library_on_march, report_of, return_as, withdraw_as }
import ./main { play }
import ./sheets

with scenarios, test_tabs

test "a room's first sheet is still its first when it's returned, but not once it's withdrawn" {
  play(() => {
    library = library_on_march(5, added_on: 5)
    figures = ".daily-hours strong, .set-aside, .gaps a"
    expect library.on_page(figures) == ["6 h 30 min"]

    report = report_of(library.id, "2027-03-01", [("10:00", "14:00", 100)])
    id = library.ann.send(Server.sheets.hand_in(report, ""))
    accept_as(library.cora, id)
    return_as(library.cora, id)
    expect library.on_page(figures)
      == ["4 h", "Thu, Mar 4", "Wed, Mar 3", "Tue, Mar 2", "Mon, Mar 1"]

    _ = library.ann.send(Server.sheets.correct(id, Edit.of(report, report), ""))
    expect library.on_page(figures) == ["4 h", "Thu, Mar 4", "Wed, Mar 3", "Tue, Mar 2"]

    withdraw_as(library.ann, id)
    expect library.on_page(figures) == ["6 h 30 min"]
  })
}
