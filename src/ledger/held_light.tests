// The light that's held for bookings.
import test_tabs
import server/scenarios { kill, start }
import ../helpers {
  booking, hand_in_as, joined, library_on_march, rest, return_as, skip_days, TestRoom, withdraw_as,
}
import ../main { play }
import ../plan { PlanDetails }

with scenarios

fn awaiting(library: TestRoom) -> List<Bool> { library.plans().map(it => it.awaits_sheet) }

test "a booked minute is held once, at the brightest booking, until that's cancelled" {
  play(() => {
    library = library_on_march(1)
    filming = library.make(booking("Filming", "2027-03-20", "2027-03-20", ("09:00", "11:00", 500)))
    expect library.held_and_hours() == (1_000, "3:00")
      and library.ledger().budget.figures().left == 4_000
    _ = library.make(booking("Stills", "2027-03-20", "2027-03-21", ("10:00", "12:00", 200)))
    expect library.held_and_hours() == (1_600, "2:15")
    kill()
    start([])
    expect library.held_and_hours() == (1_600, "2:15")
    library.cancel(filming)
    expect library.held_and_hours() == (800, "3:00") and library.plans().size == 2
  })
}

fn wedding(until: Str, lux: Int) -> PlanDetails {
  booking("Wedding", "2027-03-02", "2027-03-02", ("17:00", until, lux))
}

// It's March 3, and the sheets for the first two mornings have been accepted.
fn after_two_mornings() -> TestRoom {
  library = library_on_march(3)
  for date in 1..=2 { library.hand_in_and_accept(date, [("10:00", "12:00", 100)]) }
  library
}

test "light stays held after its day, until a sheet covers its times" {
  play(() => {
    library = after_two_mornings()
    id = library.make(wedding("21:00", 300))
    expect library.held_and_hours() == (1_200, "3:00") and awaiting(library) == [true]
    _ = library.hand_in(2, [("17:00", "20:00", 400)])
    expect library.held_and_hours() == (300, "2:30") and awaiting(library) == [true]
    library.change(id, wedding("20:00", 300))
    expect library.held_and_hours() == (0, "3:00") and awaiting(library) == [false]
  })
}

test "a held minute on a returned sheet is at least as bright as usual, and isn't set aside" {
  play(() => {
    library = after_two_mornings()
    id = library.make(wedding("21:00", 300))
    sheet = library.hand_in(2, [("17:00", "20:00", 400)])
    return_as(library.cora, sheet)
    expect library.held_and_hours() == (1_200, "3:00") and library.ledger().budget.set_aside() == 0
    library.change(id, wedding("21:00", 50))
    expect library.held_and_hours() == (350, "4:00") and library.ledger().budget.set_aside() == 0
    library.change(id, wedding("18:00", 50))
    expect library.held_and_hours().0 == 100 and library.ledger().budget.set_aside() == 200 * 60
    withdraw_as(library.ann, sheet)
    expect library.held_and_hours().0 == 50 and library.ledger().budget.set_aside() == 0
  })
}

test "a booking waits for its sheet from the next day, unless it's cancelled" {
  play(() => {
    library = library_on_march(1)
    id = library.make(booking("Dusting", "2027-03-01", "2027-03-02", ("23:00", "00:00", 10)))
    _ = library.make(booking("Party", "2027-03-01", "2027-03-01", ("22:00", "00:00", 90)))
    _ = library.make(rest("2027-03-01", "2027-03-01"))
    expect awaiting(library) == [false, false, false]
    skip_days(1)

    // A sheet that says that the shutters stayed closed covers no minutes.
    _ = library.hand_in(1, [])
    expect library.held_and_hours().0 == 190 and awaiting(library) == [true, true, false]
    library.cancel(id)
    expect awaiting(library) == [false, true, false]
  })
}

test "two guides' sheets each free their part of a booking, until one is returned" with test_tabs {
  play(() => {
    (library, shown) = (library_on_march(2), ".set-aside, .held, .plans .badge.warning")
    _ = library.make(booking("Filming", "2027-03-01", "2027-03-01", ("08:00", "10:00", 500)))
    (held, mark) = ("500 lux-hours are held for bookings in 2027.", "Waiting for its sheet")
    _ = library.hand_in(1, [("08:00", "09:00", 500)])
    expect library.on_page(shown) == [held, mark] and library.hours_shown() == ["3 h 15 min"]

    bos = hand_in_as(joined("bo"), library.id, "2027-03-01", [("09:00", "11:00", 500)])
    expect library.on_page(shown).is_empty() and library.hours_shown() == ["2 h 45 min"]

    return_as(library.cora, bos)
    expect library.on_page(shown)
      == ["100 lux-hours are set aside for returned sheets.", held, mark]
    expect library.hours_shown() == ["3 h"]
  })
}
