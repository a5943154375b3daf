import calls { Edit }
import tasks
import test_tabs { css }
import server/scenarios { TestClient }
import ../share/report { Status, Step }
import ./board
import ./helpers {
  accept_as, add_room, as_seen, correction, day, hand_in_as, joined, report_of, return_as,
  signed_in, withdraw_as,
}
import ./main { play }
import ./sheets

with scenarios

// Returns the conservator, Ann, and the id of a sheet of hers that's waiting.
fn with_one_sheet() -> (TestClient, TestClient, Text) {
  (cora, ann) = (signed_in("admin"), joined("ann"))
  id = hand_in_as(ann, add_room(cora, "Library", 200, 150_000), "2027-03-01", [
    ("10:00", "12:00", 80),
  ])
  (cora, ann, id)
}

fn take_step(person: TestClient, id: Str, step: Step) {
  match step {
    :hand_in | :correct => _ = person.send(correction(person, id, 90))
    :withdraw => withdraw_as(person, id)
    :accept => accept_as(person, id)
    :send_back => return_as(person, id)
  }
}

test "a sheet is returned, corrected and accepted, and its history tells the story" {
  play(() => {
    (cora, ann, id) = with_one_sheet()
    expect return_as(cora, id, reason: " ") fails e and e.field == "reason"
    return_as(cora, id)
    _ = ann.send(correction(ann, id, 180))
    accept_as(cora, id)
    page = ann.send(Server.register.one(id))
    expect page.sheet.status is :accepted and page.sheet.report.readings[0].lux == 180
    expect page.history.map(it => "{it.name} {it.step.name} {it.remark}") == [
      "ann hand_in ",
      "Conservator send_back Check the meter.",
      "ann correct ",
      "Conservator accept ",
    ]
    expect joined("bo").send(Server.register.one(id)).history.is_empty()
  })
}

test "each person is offered just their own steps, and the server refuses the rest" {
  play(() => {
    (cora, ann, id) = with_one_sheet()
    status = each(Status.waiting, :accepted, :returned, :withdrawn)
    (for_ann, for_cora): (List<Step>, List<Step>) = match status {
      :waiting => ([:correct, :withdraw], [:accept, :send_back])
      :accepted => {
        accept_as(cora, id)
        ([], [:send_back])
      }
      :returned => {
        return_as(cora, id)
        ([:correct, :withdraw], [:accept])
      }
      :withdrawn => {
        withdraw_as(ann, id)
        ([], [])
      }
    }

    for (person, offered) in [(ann, for_ann), (cora, for_cora), (joined("bo"), List<Step>())] {
      expect person.send(Server.register.one(id)).steps == offered
      for step in [Step.correct, :withdraw, :accept, :send_back] {
        if offered.has(step) { continue }
        expect take_step(person, id, step) fails e and e.kind is :forbidden
      }
    }
  })
}

test "a sheet isn't decided on if it has been corrected since the conservator saw it" {
  play(() => {
    (cora, ann, id) = with_one_sheet()
    seen = as_seen(cora, id)
    _ = ann.send(correction(ann, id, 8_000))
    expect cora.send(Server.review.accept(seen)) fails e and e.message.contains("has changed since")
    expect cora.send(Server.review.send_back(seen, "Too dim.")) fails e
      and e.code == "changed_elsewhere"
  })
}

test "if a correction and an acceptance race, exactly one of them happens" {
  play(() => {
    (cora, ann, id) = with_one_sheet()
    (accepting, correcting) = (Server.review.accept(as_seen(cora, id)), correction(ann, id, 8_000))
    replies = simulate(only: [], () => tasks.map_index(2, i => {
      if i == 0 { cora.post_call(accepting) } else { ann.post_call(correcting) }
    }))

    expect replies.count(reply => reply.status() == 200) == 1
    saved = ann.send(Server.register.one(id)).sheet
    expect (saved.status is :accepted) == (saved.report.readings[0].lux == 80)
  })
}

test "if a withdrawal and a decision race, the history has just the one that happened" {
  play(() => {
    (cora, ann, id) = with_one_sheet()
    seen = as_seen(cora, id)
    decision = each(Step.accept, :send_back)
    replies = simulate(only: [], () => tasks.map_index(2, i => {
      if i == 0 { return ann.post_call(Server.sheets.withdraw(seen)) }
      if decision is :accept { return cora.post_call(Server.review.accept(seen)) }
      cora.post_call(Server.review.send_back(seen, "Too dim."))
    }))

    expect replies.count(reply => reply.status() == 200) == 1
    winner: (Text, Step) = if replies[0].status() == 200 {
      ("ann", :withdraw)
    } else {
      ("Conservator", decision)
    }

    expect ann.send(Server.register.one(id)).history[1..].map(it => (it.name, it.step)) == [winner]
  })
}

test "accepting a list that has a sheet twice accepts none" {
  play(() => {
    (cora, _, id) = with_one_sheet()
    twice = [Version { id, revision: 1 }, Version { id, revision: each(1, 2) }]
    expect cora.send(Server.review.accept_all(Seen.of(twice))) fails e and e.kind is :forbidden
    expect cora.send(Server.review.waiting_count()) == 1
  })
}

test "the pile has the 60 sheets with the oldest dates, and counts them all" {
  play(() => {
    (cora, _, _) = with_one_sheet()
    hall = add_room(cora, "Hall", 200, 9_000)
    dates = day("2026-12-01").through(day("2027-01-29"))
    for date in dates.reversed() { _ = hand_in_as(cora, hall, "{date}", []) }
    shown = cora.send(Server.review.pile())
    expect shown.count == 61 and shown.oldest.map(it => it.sheet.report.date) == dates
  })
}

test "accepting several sheets accepts none if one of them has changed" {
  play(() => {
    (cora, ann, first) = with_one_sheet()
    second = hand_in_as(ann, add_room(cora, "Hall", 200, 9_000), "2027-03-01", [])
    both =
      Server.review.accept_all(Seen.of([as_seen(cora, first).value, as_seen(cora, second).value]))
    expect ann.send(both) fails e and e.kind is :forbidden
    _ = ann.send(correction(ann, second, 8_000))
    expect cora.send(both) fails e and e.code == "changed_elsewhere"
    expect cora.send(Server.review.waiting_count()) == 2
  })
}

test "a sheet is accepted once, even if the server crashes or its disk fails" {
  play(() => {
    (cora, ann, id) = with_one_sheet()
    same_call = cora.with_header("idempotency-key", "accept")
    accepting = Server.review.accept(as_seen(cora, id))
    _ = simulate(() => same_call.post_call(accepting))
    same_call.send(accepting)
    expect ann.send(Server.register.one(id)).history.map(it => it.step) == [:hand_in, :accept]
    expect ann.send(Server.board.today()).rooms[0].budget.accepted == 160 * 60
  })
}

test "three guides hand in overlapping times at once, and each minute counts once" {
  play(() => {
    library = add_room(signed_in("admin"), "Library", 200, 150_000)
    guides = ["ann", "bo", "cy"].map(name => joined(name))
    readings = [("10:00", "12:00", 100), ("11:00", "13:00", 300), ("12:00", "14:00", 200)]
    _ = simulate(
      only: [],
      () => tasks.map_index(3, i => hand_in_as(guides[i], library, "2027-03-01", [readings[i]])),
    )

    // That's an hour at 100 lux, two at 300 and one at 200.
    expect guides[0].send(Server.board.today()).rooms[0].budget.reported == 900 * 60
  })
}

// ## Through the page

test "Accept is stopped once if the sheet was corrected while the pile was open" with test_tabs {
  play(() => {
    (cora, ann, id) = with_one_sheet()
    _ = ann.send(correction(ann, id, 90))
    tab = cora.open_tab("/review")
    expect tab.texts(css("#flagged .badge")) == ["Corrected"]
    tab.hide()
    _ = ann.send(correction(ann, id, 390))
    tab.show()
    tab.click("Accept ann's sheet for Library, Mon, Mar 1, 2027")
    expect tab.has_text(css("body"), "has changed since") and tab.is_visible("Adds 780 lux-hours")
    tab.click("Accept ann's sheet for Library, Mon, Mar 1, 2027")
    expect tab.is_visible("Sheets will appear here as the guides hand them in.")
  })
}

test "the pile shows a guide's answer to a return, and not what came before it" {
  play(() => {
    (cora, ann) = (signed_in("admin"), joined("ann"))
    report = report_of(add_room(cora, "Library", 200, 9_000), "2027-03-01", [])
    id = ann.send(Server.sheets.hand_in(report, "Shut for filming"))
    return_as(cora, id)
    _ = ann.send(Server.sheets.correct(id, Edit.of(report, report), "It really was shut"))
    expect cora.send(Server.review.pile()).oldest[0].notes == ["It really was shut"]
  })
}

test "a sheet's year is shown wherever it's decided on, so that a slip in it can be seen"
    with test_tabs {
  play(() => {
    (cora, ann) = (signed_in("admin"), joined("ann"))
    library = add_room(cora, "Library", 200, 9_000)
    _ = hand_in_as(ann, library, "2026-03-01", [("10:00", "12:00", 200)])
    office = cora.open_tab("/review")
    expect office.has_text(css("#flagged .card"), "Sun, Mar 1, 2026")
    office.click(css("button", text: "Return…"))
    expect office.has_text(css("dialog"), "ann's sheet for Library, Sun, Mar 1, 2026")
    office.type("What needs putting right?", "Was this last year?")
    office.click("Return it")
    expect ann.open_tab("/").has_text(css(".alert.danger"), "Library, Sun, Mar 1, 2026")
  })
}
