// A room's average reading, and the warning that it's brighter than usual.
import test_tabs { css }
import server/scenarios
import ../helpers { booking, library_on_march, rest, skip_days, TestRoom }
import ../main { play }

with scenarios, test_tabs

// What the room's card says of its average, and then what its page does.
fn said(library: TestRoom) -> List<Text> {
  tab = library.ann.open_tab("/")
  on_card = tab.texts(css(".brighter"))
  tab.click("Library")
  on_page = tab.texts(css(".working p")).filter(it => it.contains("average"))
  tab.close()
  on_card + on_page
}

fn warnings(lux: Int) -> List<Text> {
  sooner = "so the light will run out sooner than these hours suggest."
  [
    "Readings average {lux} lux. That's brighter than usual, {sooner}",
    "This year's accepted readings average {lux} lux. That's brighter than the usual figure, {sooner}",
  ]
}

const left_out = "Booked times are left out of that average."

test "a bright booking doesn't raise the average, unless it's cancelled" {
  play(() => {
    library = library_on_march(2)
    filming = library.make(booking("Filming", "2027-03-01", "2027-03-01", ("08:00", "10:00", 500)))
    expect said(library).is_empty()

    library.hand_in_and_accept(1, [("08:00", "10:00", 500)])
    expect said(library) == ["Booked times are left out, so there's nothing to average yet."]

    library.hand_in_and_accept(1, [("10:00", "13:00", 100)])
    expect said(library) == ["This year's accepted readings average 100 lux.", left_out]
    expect library.ledger().budget.figures().used == 1_300 and library.hours() == "3:00"

    library.cancel(filming)
    expect said(library) == warnings(260)
  })
}

test "a dim booking doesn't hide bright visiting hours" {
  play(() => {
    library = library_on_march(2)
    _ = library.make(booking("Cleaning", "2027-03-01", "2027-03-01", ("06:00", "10:00", 20)))
    library.hand_in_and_accept(1, [("06:00", "10:00", 20), ("10:00", "13:00", 200)])
    expect said(library) == warnings(200) + [Text(left_out)] and library.hours() == "3:30"
  })
}

test "a booking that no accepted reading falls in leaves nothing out, and nor does a rest" {
  play(() => {
    library = library_on_march(2)
    _ = library.make(booking("Cleaning", "2027-03-01", "2027-03-01", ("06:00", "10:00", 20)))
    _ = library.make(rest("2027-03-01", "2027-03-01"))
    _ = library.hand_in(1, [("06:00", "10:00", 20)])
    library.hand_in_and_accept(1, [("10:00", "13:00", 100)])
    expect said(library) == ["This year's accepted readings average 100 lux."]
  })
}

test "both screens warn that readings run bright, but only beside hours above zero" {
  play(() => {
    library = library_on_march(1)
    (lux, situation, warnings) = each(
      (111, "open", 1),
      (110, "open", 0),
      (111, "resting", 0),
      (111, "shut", 0),
      (111, "season over", 0),
      (4_001, "overspent", 0),
    )
    library.hand_in_and_accept(1, [("10:00", "11:00", lux)])
    match situation {
      "resting" => _ = library.make(rest("2027-03-01", "2027-03-01"))
      "shut" =>
        _ = library.make(booking("Film", "2027-03-20", "2027-03-20", ("10:00", "11:00", 3_800)))
      "season over" => skip_days(10)
      else => {}
    }

    tab = library.ann.open_tab("/")
    expect tab.count(css(".brighter")) == warnings
    expect tab.has_text(css(".room-card"), "Readings average 111 lux.") == (warnings == 1)
    tab.click("Library")
    expect tab.has_text(css(".working"), "readings average {lux.with_commas()} lux.")
    expect tab.count(css(".working .warning")) == warnings
    expect tab.has_text(css(".working"), "brighter than the usual") == (warnings == 1)
  })
}
