import calls { Edit, Seen }
import server/access_test { Customer }
import server/scenarios { TestClient, anonymous }
import server/two_worlds
import ./calendar
import ./helpers {
  add_room, as_seen, day, hand_in_as, invited, joined, report_of, rest, return_as, signed_in,
  withdraw_as,
}
import ./main { play }
import ./people
import ./plans
import ./register { Version }
import ./review
import ./sheets

// This fails if a guide can see or change what's another's, or use what's only for conservators. It
// finds each export by itself. What the whole house shares is listed here.
test "each route keeps users apart" with scenarios {
  set_time_limit(5m)
  access_test.run(play, set_up_users, [
    :shared("/_calls/account/join"),
    :shared("/_calls/reset/*"),
    :shared("/downloads/*"),
    :shared("/_calls/board/today"),
    :shared("/_calls/room_year/get"),
    :shared("/_calls/rooms/list"),
    :shared("/_calls/sheet_list/find"),
    :shared("/_calls/register/*"),
    :shared_input("/_calls/sheets/*", "room_id"),
    :shared("/_calls/calendar/of_year"),
  ])
}

// The test above lets a `:shared` route send anything. This one plays a scene twice, changing only
// a secret, and fails if any route then sends an outsider something different.
test "only a conservator can tell what a guide's email address is" with scenarios {
  set_time_limit(5m)
  two_worlds.run(play, worlds => {
    (admin, (bo, _)) = (signed_in("admin"), invited("bo"))
    _ = worlds.secretly_either(
      owner: admin,
      outsiders: [bo, anonymous()],
      () => admin.post_call(Server.people.invite("Ann", "ann@example.com", :guide)),
      () => admin.post_call(Server.people.invite("Ann", "amy@example.com", :guide)),
    )

    try_the_rest(bo, "library")
  })
}

test "nothing that one guide can call tells them what another wrote in a note" with scenarios {
  set_time_limit(5m)
  two_worlds.run(play, worlds => {
    (library, ann, bo) =
      (add_room(signed_in("admin"), "Library", 200, 150_000), joined("ann"), joined("bo"))
    report = report_of(library, "2027-03-01", [("10:00", "12:00", 180)])
    _ = worlds.secretly_either(
      owner: ann,
      outsiders: [bo, anonymous()],
      () => ann.post_call(Server.sheets.hand_in(report, "I forgot")),
      () => ann.post_call(Server.sheets.hand_in(report, "Bo forgot")),
    )

    try_the_rest(bo, library)
  })
}

// two_worlds tries each value of a scene in every query. With a reading or a longer remark, this
// one would be too large to run.
test "nothing that one guide can call tells them whether another's correction has a note"
    with scenarios {
  set_time_limit(5m)
  two_worlds.run(play, worlds => {
    (cora, ann, bo) = (signed_in("admin"), joined("ann"), joined("bo"))
    library = add_room(cora, "Library", 200, 150_000)
    report = report_of(library, "2027-03-01", [])
    id = ann.send(Server.sheets.hand_in(report, ""))
    return_as(cora, id, reason: "Dim")
    _ = worlds.secretly_either(
      owner: ann,
      outsiders: [bo, anonymous()],
      () => ann.post_call(Server.sheets.correct(id, Edit.of(report, report), "Sorry")),
      () => ann.post_call(Server.sheets.correct(id, Edit.of(report, report), "")),
    )

    try_the_rest(bo, library)
  })
}

test "nothing that one guide can call tells them why another's sheet was returned" with scenarios {
  set_time_limit(5m)
  two_worlds.run(play, worlds => {
    (cora, ann, bo) = (signed_in("admin"), joined("ann"), joined("bo"))
    library = add_room(cora, "Library", 200, 150_000)
    id = hand_in_as(ann, library, "2027-03-01", [("10:00", "12:00", 180)])
    seen = as_seen(cora, id)
    _ = worlds.secretly_either(
      owner: cora,
      outsiders: [bo, anonymous()],
      () => cora.post_call(Server.review.send_back(seen, "Careless")),
      () => cora.post_call(Server.review.send_back(seen, "Dim")),
    )

    try_the_rest(bo, library)
  })
}

// These are the calls whose arguments two_worlds can't find by itself.
fn try_the_rest(guide: TestClient, room_id: Str) {
  new_zone: Edit<Text?> = Edit.of(some("UTC"), some("Europe/London"))
  seen = Seen.of(Version { id: room_id, revision: 1 })
  plan = rest("2027-03-01", "2027-03-01")
  for outsider in [copy guide, anonymous()] {
    _ = outsider.post_call(Server.register.on_day(room_id, day("2027-03-01")))
    _ = outsider.post_call(Server.calendar.set_time_zone(new_zone))
    _ = outsider.post_call(Server.plans.change(seen, Edit.of(plan, plan)))
    _ = outsider.get("/downloads/{room_id}/2027")
  }
}

// This is called for each of two users, on one server. If the test can't make an export work, it
// prints a line to add here, and a release waits for that.
fn set_up_users(name: Str) -> Customer {
  (user, signed_out, admin) = (joined(name), joined("old-{name}"), signed_in("admin"))
  expect signed_out.post("/_calls/sign_out", "").status() == 204
  (leaver, leaver_id) = invited("left-{name}", :conservator)
  room_id = add_room(admin, "Room of {name}", 200, 150_000)
  _ = hand_in_as(user, room_id, "2027-03-01", [("10:00", "12:00", 180)], note: "From {name}")
  withdraw_as(user, hand_in_as(user, room_id, "2027-02-28", []))
  Customer {
    people: [user],
    staff: [copy admin],  // They may see every user's data.
    staff_only: [
      "/_calls/people/*",
      "/_calls/plans/*",
      "/_calls/review/*",
      "/_calls/rooms/* except /_calls/rooms/list",
      "/_calls/calendar/* except /_calls/calendar/of_year",
    ],
    refused: [(signed_out, "/_calls/account/me")],
    leavers: [(leaver, admin.new_call(Server.people.set_disabled(leaver_id, true)))],
  }
}
