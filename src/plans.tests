// Making, changing and cancelling plans.
import calls
import tasks
import server/scenarios { anonymous }
import ./helpers {
  add_room, booking, filming, invited, library_on_march, rest, return_as, signed_in, skip_days,
  withdraw_as,
}
import ./main { play }
import ./room_year
import ./rooms

with scenarios

test "a room's plans are listed by first day, with next year's, and say who last changed them" {
  play(() => {
    library = library_on_march(1)
    _ = library.make(rest("2028-01-01", "2028-12-31", title: "Rewiring"))
    cleaning = library.make(booking("Cleaning", "2027-11-01", "2027-11-05", ("09:00", "00:00", 9)))
    past = library.make(rest("2027-01-01", "2027-12-31", title: "Past"))
    _ = library.cora.send(
      Server.plans.make(add_room(library.cora, "Hall", 100, 0), rest("2027-03-01", "2027-03-01"))
    )

    skip_days(1)
    dan = invited("dan", :conservator).0
    _ = dan.send(library.changing(past, rest("2027-12-01", "2027-12-02")))
    library.cancel(cleaning)
    expect library.plans().map(it => {
      "{it.details.title} {it.is_cancelled} {it.name} {time.date(it.changed_at)}"
    })
      == [
        "Cleaning true Conservator 2027-03-02",
        "Rest false dan 2027-03-02",
        "Rewiring false Conservator 2027-03-01",
      ]
  })
}

test "a guide or a visitor can't make, change or cancel a plan" {
  play(() => {
    (library, details) = (library_on_march(1), rest("2027-03-04", "2027-03-05"))
    id = library.make(rest("2027-03-03", "2027-03-04"))
    before = library.plans()
    for (person, status) in [(copy library.ann, 403), (anonymous(), 401)] {
      expect person.post_call(Server.plans.make(library.id, details)).status() == status
      expect person.post_call(library.changing(id, details)).status() == status
      expect person.post_call(Server.plans.cancel(library.seen(id))).status() == status
    }

    expect library.plans() == before
  })
}

// No page would send most of these, so they're written out.
test "a plan that makes no sense is refused" {
  play(() => {
    library = library_on_march(1)
    fair = `"title": "Tea", "schedule": {"first_day": "2027-12-30", "last_day": "2027-12-31", `
      + `"booking": {"id": 0, "opened": "12:00", "closed": "13:00", "lux": 50}}`
    for (from, to, status) in [
      ("Tea", " ", 400),
      ("Tea", "é".repeat(61)[..], 400),
      ("12-31", "12-29", 400),
      ("2027-12-31", "2028-01-01", 400),
      ("2027", "2026", 400),
      ("2027", "2029", 400),
      ("50", "0", 400),
      ("13:00", "11:00", 400),
      ("Tea", "é".repeat(60)[..], 200),
    ] {
      expect library.plans().is_empty()
      body = `{"room_id": "` + library.id + `", "details": {` + fair.replace(from, to) + "}}"
      expect library.cora.post("/_calls/plans/make", body).status() == status
    }

    year = each(2026, 2029)
    expect library.change(library.plans()[0].id, rest("{year}-03-01", "{year}-03-01")) fails e
      and e.message == "A plan has to be for this year or next year."
  })
}

test "a retired room's plans can't be made, changed or cancelled" {
  play(() => {
    (library, details) = (library_on_march(1), rest("2027-03-04", "2027-03-05"))
    id = library.make(rest("2027-03-03", "2027-03-04"))
    library.cora.send(Server.rooms.set_retired(library.id, true))
    before = library.plans()
    expect library.make(details) fails e and e.message.contains("retired")
    expect library.change(id, details) fails e and e.message.contains("retired")
    expect library.cancel(id) fails e and e.message.contains("retired")
    expect library.plans() == before
  })
}

test "a plan that has changed since it was shown is left alone, even if it was changed back" {
  play(() => {
    (library, details) = (library_on_march(1), rest("2027-03-03", "2027-03-04"))
    id = library.make(details)
    (seen, changing) = (library.seen(id), library.changing(id, rest("2027-03-01", "2027-03-01")))
    library.change(id, rest("2027-03-03", "2027-03-09"))
    if each(false, true) { library.change(id, details) }
    before = library.plans()
    expect library.cora.send(changing) fails e and e.code == "changed_elsewhere"
    expect library.cora.send(Server.plans.cancel(seen)) fails e and e.code == "changed_elsewhere"
    expect library.plans() == before
  })
}

test "a cancelled plan can't be changed, and nor can one whose year is over" {
  play(() => {
    (library, details) = (library_on_march(1), rest("2028-03-03", "2028-03-04"))
    (cancelled, past) = (library.make(details), library.make(rest("2027-12-31", "2027-12-31")))
    library.cancel(cancelled)
    expect library.change(cancelled, details) fails e and e.message.contains("cancelled")
    expect library.cancel(cancelled) fails e and e.message.contains("cancelled")

    (seen, changing) = (library.seen(past), library.changing(past, details))
    skip_days(306)
    cora = signed_in("admin")
    expect cora.send(changing) fails e and e.message.contains("is over")
    expect cora.send(Server.plans.cancel(seen)) fails e and e.message.contains("is over")
    expect cora.send(Server.room_year.get(library.id, 2027)).plans.map(it => it.id) == [past]
    expect cora.send(Server.room_year.get(library.id, none)).plans.map(it => it.id) == [cancelled]
  })
}

// ## What a room can afford

test "a booking is refused if it raises the year's total and leaves it over the allowance" {
  play(() => {
    library = library_on_march(1)
    _ = library.hand_in(1, [("10:00", "12:00", 500)])
    expect library.make(filming("2027-03-20", lux: 1_001)) fails e
      and e.message == "That would leave this room 3 lux-hours over its allowance for 2027."
    expect library.plans().is_empty()
    id = library.make(filming("2027-03-20"))
    expect library.hours() == "0:00" and library.ledger().budget.shortfall() == 0
    _ = library.cora.send(Server.rooms.set_allowance(library.id, Edit.of(4_000, 3_500), "Faded"))
    expect library.ledger().budget.shortfall() == 500
    shorter = filming("2027-03-20", until: "12:45")
    library.change(id, shorter)
    expect library.ledger().budget.shortfall() == 250
    library.change(id, PlanDetails { ..shorter, title: "Period drama" })
    expect library.change(id, filming("2027-03-20")) fails e
      and e.message.contains(" 500 lux-hours")
    expect library.plans().map(it => it.details.title) == ["Period drama"]

    // A sheet and a rest are still taken.
    _ = library.hand_in(1, [("12:00", "13:00", 100)])
    _ = library.make(rest("2027-03-02", "2027-03-03"))
    expect library.ledger().budget.shortfall() == 350
  })
}

test "set-aside light isn't free to book, and a booking that's moved has to fit its new year" {
  play(() => {
    library = library_on_march(1)
    returned = library.hand_in(1, [("00:00", "10:01", 5)])
    return_as(library.cora, returned)
    id = library.make(filming("2028-03-20"))
    expect library.change(id, filming("2027-03-20")) fails e
      and e.message.ends_with(" 2 lux-hours over its allowance for 2027.")
    withdraw_as(library.ann, returned)
    library.change(id, filming("2027-03-20"))
    _ = library.make(filming("2028-03-21"))
    expect library.held_and_hours() == (3_000, "1:00")
  })
}

test "if two conservators book at once and only one fits, just one is saved" {
  play(() => {
    library = library_on_march(1)
    conservators = [copy library.cora, invited("dan", :conservator).0]
    replies = simulate(only: [], () => tasks.map_index(2, i => {
      conservators[i].post_call(Server.plans.make(library.id, filming("2027-03-2{i}")))
    }))

    expect replies.map(it => it.status()).sorted() == [200, 400]
    _ = library.make(filming("2028-03-20"))
    expect library.plans().size == 2 and library.held_and_hours() == (3_000, "1:00")
    expect library.make(filming("2028-03-21")) fails e
      and e.message.ends_with(" 2,000 lux-hours over its allowance for 2028.")
  })
}

test "a booking is made once, even if the server crashes or its disk fails" {
  play(() => {
    library = library_on_march(1)
    same_call = library.cora.with_header("idempotency-key", "book")
    making = Server.plans.make(library.id, filming("2027-03-20"))
    _ = simulate(() => same_call.post_call(making))
    id = same_call.send(making)
    expect library.plans().map(it => it.id) == [id] and library.held_and_hours().0 == 3_000
  })
}
