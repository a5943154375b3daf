// The light that's held for bookings.
import calls { Edit }
import tasks
import server/scenarios { kill, start }
import ./helpers {
  booking, filming, invited, library_on_march, rest, return_as, skip_days, TestRoom, withdraw_as,
}
import ./main { play }
import ./plan { PlanDetails }
import ./plans
import ./rooms

with scenarios

// The lux-hours that are held, and the daily hours.
fn held(library: TestRoom) -> (Int, Text) {
  lux_minutes = library.ledger().budget.held
  expect lux_minutes % 60 == 0
  (lux_minutes / 60, library.hours())
}

fn awaiting(library: TestRoom) -> List<Bool> { library.plans().map(it => it.awaits_sheet) }

test "a booked minute is held once, at the brightest booking, until that's cancelled" {
  play(() => {
    library = library_on_march(1)
    filming = library.make(booking("Filming", "2027-03-20", "2027-03-20", ("09:00", "11:00", 500)))
    expect held(library) == (1_000, "3:00") and library.ledger().budget.figures().left == 4_000
    _ = library.make(booking("Stills", "2027-03-20", "2027-03-21", ("10:00", "12:00", 200)))
    expect held(library) == (1_600, "2:15")
    kill()
    start([])
    expect held(library) == (1_600, "2:15")
    library.cancel(filming)
    expect held(library) == (800, "3:00") and library.plans().size == 2
  })
}

fn wedding(until: Str, lux: Int) -> PlanDetails {
  booking("Wedding", "2027-03-02", "2027-03-02", ("17:00", until, lux))
}

// It's March 3, and the sheets for the first two mornings have been accepted.
fn after_two_mornings() -> TestRoom {
  library = library_on_march(3)
  for date in 1..=2 { library.hand_in_and_accept(date, [("10:00", "12:00", 100)]) }
  library
}

test "light stays held after its day, until a sheet covers its times" {
  play(() => {
    library = after_two_mornings()
    id = library.make(wedding("21:00", 300))
    expect held(library) == (1_200, "3:00") and awaiting(library) == [true]
    _ = library.hand_in(2, [("17:00", "20:00", 400)])
    expect held(library) == (300, "2:30") and awaiting(library) == [true]
    library.change(id, wedding("20:00", 300))
    expect held(library) == (0, "3:00") and awaiting(library) == [false]
  })
}

test "a held minute on a returned sheet is at least as bright as usual, and isn't set aside" {
  play(() => {
    library = after_two_mornings()
    id = library.make(wedding("21:00", 300))
    sheet = library.hand_in(2, [("17:00", "20:00", 400)])
    return_as(library.cora, sheet)
    expect held(library) == (1_200, "3:00") and library.ledger().budget.set_aside() == 0
    library.change(id, wedding("21:00", 50))
    expect held(library) == (350, "4:00") and library.ledger().budget.set_aside() == 0
    library.change(id, wedding("18:00", 50))
    expect held(library).0 == 100 and library.ledger().budget.set_aside() == 200 * 60
    withdraw_as(library.ann, sheet)
    expect held(library).0 == 50 and library.ledger().budget.set_aside() == 0
  })
}

test "a booking waits for its sheet from the next day, unless it's cancelled" {
  play(() => {
    library = library_on_march(1)
    id = library.make(booking("Dusting", "2027-03-01", "2027-03-02", ("23:00", "00:00", 10)))
    _ = library.make(booking("Party", "2027-03-01", "2027-03-01", ("22:00", "00:00", 90)))
    _ = library.make(rest("2027-03-01", "2027-03-01"))
    expect awaiting(library) == [false, false, false]
    skip_days(1)

    // A sheet that says that the shutters stayed closed covers no minutes.
    _ = library.hand_in(1, [])
    expect held(library).0 == 190 and awaiting(library) == [true, true, false]
    library.cancel(id)
    expect awaiting(library) == [false, true, false]
  })
}

// ## What a room can afford

test "a booking is refused if it raises the year's total and leaves it over the allowance" {
  play(() => {
    library = library_on_march(1)
    _ = library.hand_in(1, [("10:00", "12:00", 500)])
    expect library.make(filming("2027-03-20", lux: 1_001)) fails e
      and e.message == "That would leave this room 3 lux-hours over its allowance for 2027."
    expect library.plans().is_empty()
    id = library.make(filming("2027-03-20"))
    expect library.hours() == "0:00" and library.ledger().budget.shortfall() == 0
    _ = library.cora.send(Server.rooms.set_allowance(library.id, Edit.of(4_000, 3_500), "Faded"))
    expect library.ledger().budget.shortfall() == 500
    shorter = filming("2027-03-20", until: "12:45")
    library.change(id, shorter)
    expect library.ledger().budget.shortfall() == 250
    library.change(id, PlanDetails { ..shorter, title: "Period drama" })
    expect library.change(id, filming("2027-03-20")) fails e
      and e.message.contains(" 500 lux-hours")
    expect library.plans().map(it => it.details.title) == ["Period drama"]

    // A sheet and a rest are still taken.
    _ = library.hand_in(1, [("12:00", "13:00", 100)])
    _ = library.make(rest("2027-03-02", "2027-03-03"))
    expect library.ledger().budget.shortfall() == 350
  })
}

test "set-aside light isn't free to book, and a booking that's moved has to fit its new year" {
  play(() => {
    library = library_on_march(1)
    returned = library.hand_in(1, [("00:00", "10:01", 5)])
    return_as(library.cora, returned)
    id = library.make(filming("2028-03-20"))
    expect library.change(id, filming("2027-03-20")) fails e
      and e.message.ends_with(" 2 lux-hours over its allowance for 2027.")
    withdraw_as(library.ann, returned)
    library.change(id, filming("2027-03-20"))
    _ = library.make(filming("2028-03-21"))
    expect held(library) == (3_000, "1:00")
  })
}

test "if two conservators book at once and only one fits, just one is saved" {
  play(() => {
    library = library_on_march(1)
    conservators = [copy library.cora, invited("dan", :conservator).0]
    replies = simulate(only: [], () => tasks.map_index(2, i => {
      conservators[i].post_call(Server.plans.make(library.id, filming("2027-03-2{i}")))
    }))

    expect replies.map(it => it.status()).sorted() == [200, 400]
    _ = library.make(filming("2028-03-20"))
    expect library.plans().size == 2 and held(library) == (3_000, "1:00")
    expect library.make(filming("2028-03-21")) fails e
      and e.message.ends_with(" 2,000 lux-hours over its allowance for 2028.")
  })
}

test "a booking is made once, even if the server crashes or its disk fails" {
  play(() => {
    library = library_on_march(1)
    same_call = library.cora.with_header("idempotency-key", "book")
    making = Server.plans.make(library.id, filming("2027-03-20"))
    _ = simulate(() => same_call.post_call(making))
    id = same_call.send(making)
    expect library.plans().map(it => it.id) == [id] and held(library).0 == 3_000
  })
}
