// The light that's set aside for the times on returned sheets.
import calls { Edit }
import test_tabs { css }
import server/scenarios { TestClient, becomes_true }
import ../helpers {
  add_room, before_march_weekends, hand_in_as, joined, library_on_march, report_of, rest, return_as,
  signed_in, skip_days, TestRoom, withdraw_as,
}
import ../main { play }
import ../sheets

with scenarios, test_tabs

// It's March 2, and Ann's sheet for yesterday morning has been accepted. The Library has 2,000
// lux-hours for March 1 to 5, which was 4 h a day.
fn after_anns_morning() -> TestRoom {
  library = library_on_march(2, last_day: 5, allowance: 2_000)
  library.hand_in_and_accept(1, [("10:00", "12:00", 100)])
  library
}

fn returned(room: TestRoom, guide: TestClient, date: Str, reading: (Str, Str, Int)) -> Text {
  id = hand_in_as(guide, room.id, date, [reading])
  return_as(room.cora, id)
  id
}

fn set_aside(room: TestRoom) -> Text { room.on_page(".set-aside").join(" ") }

test "returning one of a day's sheets doesn't give its light away again" {
  play(() => {
    (library, bo) = (after_anns_morning(), joined("bo"))
    _ = returned(library, bo, "2027-03-01", ("12:00", "14:00", 1_000))
    expect library.hours_shown() == ["4 h"]
    expect set_aside(library) == "200 lux-hours are set aside for returned sheets."

    tab = library.ann.open_tab("/rooms/{library.id}")
    expect tab.texts(css(".stats dd:first-of-type")) == ["2,000", "200", "0", "1,800"]
    expect tab.has_text(
      css(".working"),
      "1,800 lux-hours left, less what's set aside, shared over 4 open days",
    )
    expect tab.count(css("rect.spell")) == 1
  })
}

test "nothing is set aside for a returned sheet once it's corrected or withdrawn" {
  play(() => {
    (library, bo) = (after_anns_morning(), joined("bo"))
    id = returned(library, bo, "2027-03-01", ("12:00", "14:00", 1_000))
    if each(true, false) {
      (was, now) = (
        report_of(library.id, "2027-03-01", [("12:00", "14:00", 1_000)]),
        report_of(library.id, "2027-03-01", [("12:00", "14:00", 50)]),
      )
      _ = bo.send(Server.sheets.correct(id, Edit.of(was, now), ""))
      expect library.hours_shown() == ["4 h 15 min"]
    } else {
      withdraw_as(bo, id)
      expect library.hours_shown() == ["4 h 30 min"]
    }

    expect set_aside(library) == ""
  })
}

test "a minute is set aside once, and only while no sheet that counts covers it" {
  play(() => {
    (library, bo) = (after_anns_morning(), joined("bo"))
    _ = returned(library, bo, "2027-03-01", ("11:00", "14:00", 1_000))
    _ = returned(library, bo, "2027-03-01", ("13:00", "15:00", 20))
    expect set_aside(library).starts_with("300 lux-hours ")
      and library.hours_shown() == ["3 h 45 min"]
    _ = hand_in_as(library.cora, library.id, "2027-03-01", [("12:00", "15:00", 50)])
    expect set_aside(library) == "" and library.hours_shown() == ["4 h"]
  })
}

test "a day whose only sheet is returned is missing, and keeps just its share" {
  play(() => {
    (library, bo) = (library_on_march(2, last_day: 5, allowance: 2_000), joined("bo"))
    _ = returned(library, bo, "2027-03-01", ("12:00", "14:00", 1_000))
    expect set_aside(library) == "" and library.hours_shown() == ["4 h"]
    expect library.ann.open_tab("/rooms/{library.id}").texts(css(".missing-days a"))
      == ["Mon, Mar 1"]
  })
}

test "today's returned sheet is set aside too, rounded up, but leaves the hours as they were" {
  play(() => {
    (library, bo) = (after_anns_morning(), joined("bo"))
    _ = returned(library, bo, "2027-03-02", ("10:00", "10:02", 1_000))
    expect set_aside(library).starts_with("4 lux-hours ")
    expect library.hours_shown() == ["4 h 30 min", "4 h 28 min left today"]
    expect library.ann.open_tab("/").is_visible("No sheet yet today")
  })
}

test "a returned sheet is set aside before the season is set" {
  play(() => {
    id = add_room(signed_in("admin"), "Library", 100, 1_800)
    skip_days(302)  // That's December 28.
    (library, bo) = (TestRoom { cora: signed_in("admin"), ann: joined("ann"), id }, joined("bo"))
    _ = returned(library, bo, "2027-12-27", ("10:00", "12:00", 900))
    expect set_aside(library).starts_with("200 lux-hours ") and library.hours_shown() == ["4 h"]
  })
}

test "a rest day keeps no share, so a returned sheet on it is set aside" {
  play(() => {
    library = library_on_march(2)
    return_as(library.cora, library.hand_in(1, [("10:00", "12:00", 9)]))
    expect library.ledger().budget.minutes_returned == 0
    _ = library.make(rest("2027-03-01", "2027-03-01"))
    expect library.ledger().budget.minutes_returned == 120
  })
}

test "a waiting sheet is set aside at once, and at the usual brightness once it's returned" {
  play(() => {
    (cora, ann) = before_march_weekends()
    library = add_room(cora, "Library", 200, 6_400)
    (tab, other) = (ann.open_tab("/"), joined("bo").open_tab("/"))
    expect tab.is_visible("4 h")
    id = hand_in_as(ann, library, "2027-03-01", [("10:00", "11:00", 3_200)])
    expect becomes_true(15s, () => tab.is_visible("2 h"))
    return_as(cora, id)
    expect becomes_true(15s, () => tab.is_visible("3 h 45 min") and other.is_visible("3 h 45 min"))
    expect not other.is_visible("See why")
    tab.click("See why")
    expect tab.is_visible("Check the meter.")
  })
}
