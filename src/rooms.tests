import test_tabs { css }
import server/scenarios { TestClient, anonymous, kill, start, wait }
import ./calendar
import ./helpers {
  add_room, before_march_weekends, correction, hand_in_as, invited, joined, signed_in,
}
import ./main { play }
import ./room_year

with scenarios

test "a guide can't add or change a room or its allowance, and a visitor can't see any" {
  play(() => {
    (id, ann) = (add_room(signed_in("admin"), "Library", 200, 6_000), joined("ann"))
    details = ann.send(Server.rooms.list())[0].details
    dimmer = Edit.of(details, RoomDetails { ..details, usual_lux: 1 })
    expect add_room(ann, "Hall", 200, 150_000) fails e and e.kind is :forbidden
    expect ann.send(Server.rooms.set_allowance(id, Edit.of(6_000, 9_000), "It's gloomy")) fails e
      and e.kind is :forbidden
    expect ann.send(Server.rooms.set_details(id, dimmer)) fails e and e.kind is :forbidden
    expect ann.send(Server.rooms.set_retired(id, true)) fails e and e.kind is :forbidden
    expect anonymous().send(Server.rooms.list()) fails e and e.kind is :signed_out
  })
}

test "a new allowance needs a reason, and it and the usual brightness change the hours"
    with test_tabs {
  play(() => {
    (cora, ann) = before_march_weekends()
    address: Text = "/rooms/{add_room(cora, "Library", 200, 6_400)}"
    office = cora.open_tab(address)
    office.click("Change")
    office.click("Allowance…")
    office.type("Yearly allowance, in lux-hours", "3200")
    office.click("Save")
    expect office.is_visible("Say why, for the record.")
    office.type("Reason", "The fringe is splitting.")
    office.click("Save")
    expect office.is_visible("2 h")
    office.click("Change")
    office.click("Name and usual brightness…")
    office.type("Usual brightness, in lux", "400")
    office.click("Save")

    tab = ann.open_tab(address)
    expect tab.is_visible("1 h") and not tab.is_visible("Change")
    expect tab.texts(css(".allowances p")) == ["3,200 lux-hours a year", "6,400 lux-hours a year"]
    expect tab.is_visible("The fringe is splitting.")
  })
}

test "one conservator's allowance doesn't overwrite another's unseen" {
  play(() => {
    (cora, (di, _)) = (signed_in("admin"), invited("di", :conservator))
    id = add_room(cora, "Library", 200, 6_000)
    _ = di.send(Server.rooms.set_allowance(id, Edit.of(6_000, 3_000), "Fading"))
    expect cora.send(Server.rooms.set_allowance(id, Edit.of(6_000, 7_000), "New blinds")) fails e
      and e.code == "changed_elsewhere"
    expect cora.send(Server.rooms.list())[0].allowance == 3_000
    expect cora.send(Server.room_year.get(id, none)).allowances
        .map(it => "{it.lux_hours} {it.name} {it.set_on} {it.reason}")
      == ["3000 di 2027-03-01 Fading", "6000 Conservator 2027-03-01 "]
  })
}

test "the house's clock says which year an allowance is for, even if it's put back over New Year" {
  play(() => {
    id = add_room(signed_in("admin"), "Library", 200, 6_000)
    kill()
    wait(24h * 305 + 16h)  // That's 01:00 on January 1 in UTC.
    start([])
    cora = signed_in("admin")
    _ = cora.send(Server.rooms.set_allowance(id, Edit.of(6_000, 5_000), "Fading"))
    expect allowances_by_year(cora, id) == [(2027, 6_000), (2028, 5_000)]

    to_honolulu: Edit<Text?> = Edit.of(some("UTC"), some("Pacific/Honolulu"))
    _ = cora.send(Server.calendar.set_time_zone(to_honolulu))
    expect allowances_by_year(cora, id) == [(2027, 6_000)]
    _ = cora.send(Server.rooms.set_allowance(id, Edit.of(6_000, 4_000), "Worse than I thought"))
    wait(10h)
    expect allowances_by_year(signed_in("admin"), id) == [(2027, 4_000), (2028, 4_000)]
  })
}

test "once the clock is put back over New Year, the form changes the allowance that's in force"
    with test_tabs {
  play(() => {
    id = add_room(signed_in("admin"), "Library", 200, 6_000)
    kill()
    wait(24h * 305 + 16h)
    start([])
    cora = signed_in("admin")
    _ = cora.send(Server.rooms.set_allowance(id, Edit.of(6_000, 5_000), "Fading"))
    to_honolulu: Edit<Text?> = Edit.of(some("UTC"), some("Pacific/Honolulu"))
    _ = cora.send(Server.calendar.set_time_zone(to_honolulu))

    office = cora.open_tab("/rooms/{id}")
    office.click("Change")
    office.click("Allowance…")
    offered = office.value("Yearly allowance, in lux-hours")
    office.type("Yearly allowance, in lux-hours", "5000")
    office.type("Reason", "That was meant for this year too.")
    office.click("Save")
    expect allowances_by_year(cora, id) == [(2027, 5_000)] and offered == "6000"
  })
}

fn allowances_by_year(reader: TestClient, id: Str) -> List<(Int, Int)> {
  reader.send(Server.room_year.get(id, none)).years.map(year => {
    (year, Int(reader.send(Server.room_year.get(id, year)).ledger.budget.allowance))
  })
}

test "a retired room takes no new sheet, though an old one can be corrected" with test_tabs {
  play(() => {
    (cora, ann) = (signed_in("admin"), joined("ann"))
    id = add_room(cora, "Library", 200, 6_000)
    earlier = hand_in_as(ann, id, "2027-03-01", [])
    office = cora.open_tab("/rooms/{id}")
    office.click("Change")
    office.click("Retire this room")
    expect hand_in_as(ann, id, "2027-03-01", []) fails e and e.message.contains("retired")
    _ = ann.send(correction(ann, earlier, 90))

    office.click("Rooms")
    expect office.count(css(".room-card")) == 0
    office.click("Library")
    office.click("Change")
    office.click("Bring this room back")
    _ = hand_in_as(ann, id, "2027-03-01", [])
  })
}
