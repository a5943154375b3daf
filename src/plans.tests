// Making, changing and cancelling plans.
import calls
import server/scenarios { anonymous }
import ./helpers { add_room, booking, invited, library_on_march, rest, signed_in, skip_days }
import ./main { play }
import ./room_year
import ./rooms

with scenarios

test "a room's plans are listed by first day, with next year's, and say who last changed them" {
  play(() => {
    library = library_on_march(1)
    _ = library.make(rest("2028-01-01", "2028-12-31", title: "Rewiring"))
    cleaning = library.make(booking("Cleaning", "2027-11-01", "2027-11-05", ("09:00", "00:00", 9)))
    past = library.make(rest("2027-01-01", "2027-12-31", title: "Past"))
    _ = library.cora.send(
      Server.plans.make(add_room(library.cora, "Hall", 100, 0), rest("2027-03-01", "2027-03-01"))
    )

    skip_days(1)
    dan = invited("dan", :conservator).0
    _ = dan.send(library.changing(past, rest("2027-12-01", "2027-12-02")))
    library.cancel(cleaning)
    expect library.plans().map(it => {
      "{it.details.title} {it.is_cancelled} {it.name} {time.date(it.changed_at)}"
    })
      == [
        "Cleaning true Conservator 2027-03-02",
        "Rest false dan 2027-03-02",
        "Rewiring false Conservator 2027-03-01",
      ]
  })
}

test "a guide or a visitor can't make, change or cancel a plan" {
  play(() => {
    (library, details) = (library_on_march(1), rest("2027-03-04", "2027-03-05"))
    id = library.make(rest("2027-03-03", "2027-03-04"))
    before = library.plans()
    for (person, status) in [(copy library.ann, 403), (anonymous(), 401)] {
      expect person.post_call(Server.plans.make(library.id, details)).status() == status
      expect person.post_call(library.changing(id, details)).status() == status
      expect person.post_call(Server.plans.cancel(library.seen(id))).status() == status
    }

    expect library.plans() == before
  })
}

// No page would send most of these, so they're written out.
test "a plan that makes no sense is refused" {
  play(() => {
    library = library_on_march(1)
    fair = `"title": "Tea", "schedule": {"first_day": "2027-12-30", "last_day": "2027-12-31", `
      + `"booking": {"id": 0, "opened": "12:00", "closed": "13:00", "lux": 50}}`
    for (from, to, status) in [
      ("Tea", " ", 400),
      ("Tea", "é".repeat(61)[..], 400),
      ("12-31", "12-29", 400),
      ("2027-12-31", "2028-01-01", 400),
      ("2027", "2026", 400),
      ("2027", "2029", 400),
      ("50", "0", 400),
      ("13:00", "11:00", 400),
      ("Tea", "é".repeat(60)[..], 200),
    ] {
      expect library.plans().is_empty()
      body = `{"room_id": "` + library.id + `", "details": {` + fair.replace(from, to) + "}}"
      expect library.cora.post("/_calls/plans/make", body).status() == status
    }

    year = each(2026, 2029)
    expect library.change(library.plans()[0].id, rest("{year}-03-01", "{year}-03-01")) fails e
      and e.message == "A plan has to be for this year or next year."
  })
}

test "a retired room's plans can't be made, changed or cancelled" {
  play(() => {
    (library, details) = (library_on_march(1), rest("2027-03-04", "2027-03-05"))
    id = library.make(rest("2027-03-03", "2027-03-04"))
    library.cora.send(Server.rooms.set_retired(library.id, true))
    before = library.plans()
    expect library.make(details) fails e and e.message.contains("retired")
    expect library.change(id, details) fails e and e.message.contains("retired")
    expect library.cancel(id) fails e and e.message.contains("retired")
    expect library.plans() == before
  })
}

test "a plan that has changed since it was shown is left alone, even if it was changed back" {
  play(() => {
    (library, details) = (library_on_march(1), rest("2027-03-03", "2027-03-04"))
    id = library.make(details)
    (seen, changing) = (library.seen(id), library.changing(id, rest("2027-03-01", "2027-03-01")))
    library.change(id, rest("2027-03-03", "2027-03-09"))
    if each(false, true) { library.change(id, details) }
    before = library.plans()
    expect library.cora.send(changing) fails e and e.code == "changed_elsewhere"
    expect library.cora.send(Server.plans.cancel(seen)) fails e and e.code == "changed_elsewhere"
    expect library.plans() == before
  })
}

test "a cancelled plan can't be changed, and nor can one whose year is over" {
  play(() => {
    (library, details) = (library_on_march(1), rest("2028-03-03", "2028-03-04"))
    (cancelled, past) = (library.make(details), library.make(rest("2027-12-31", "2027-12-31")))
    library.cancel(cancelled)
    expect library.change(cancelled, details) fails e and e.message.contains("cancelled")
    expect library.cancel(cancelled) fails e and e.message.contains("cancelled")

    (seen, changing) = (library.seen(past), library.changing(past, details))
    skip_days(306)
    cora = signed_in("admin")
    expect cora.send(changing) fails e and e.message.contains("is over")
    expect cora.send(Server.plans.cancel(seen)) fails e and e.message.contains("is over")
    expect cora.send(Server.room_year.get(library.id, 2027)).plans.map(it => it.id) == [past]
    expect cora.send(Server.room_year.get(library.id, none)).plans.map(it => it.id) == [cancelled]
  })
}
