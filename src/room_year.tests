import calls { Edit }
import test_tabs { BrowserTab, css }
import server/scenarios
import ./helpers {
  accept_as, add_room, before_march_weekends, booking, hand_in_as, library_on_march, points_of,
  rest, skip_days,
}
import ./main { play }

with scenarios, test_tabs

test "a room's screen shows its figures and its working, and last year's apart" {
  play(() => {
    (cora, ann) = before_march_weekends()
    library = add_room(cora, "Library", 200, 6_000)
    accept_as(cora, hand_in_as(ann, library, "2027-02-01", [
      ("10:00", "13:00", 100), ("13:00", "14:00", 620),
    ]))
    accept_as(cora, hand_in_as(ann, library, "2026-12-31", [("10:00", "17:00", 1_000)]))
    _ = hand_in_as(ann, library, "2027-02-01", [("15:00", "16:00", 280)])

    tab = ann.open_tab("/")
    tab.click("Library")
    expect tab.texts(css(".stats dd:first-of-type")) == ["6,000", "920", "280", "4,800"]
    expect tab.texts(css(".daily-hours strong")) == ["3 h"]
    expect tab.has_text(
      css(".working"),
      "the 4,800 lux-hours left, shared over 8 open days at 200 lux",
    )
    expect tab.has_text(css(".working .warning"), "accepted readings average 230 lux.")

    expect tab.texts(css("tbody tr > *")) == ["February", "4 h", "920"]

    tab.click("2026")
    expect tab.texts(css(".stats dd:first-of-type")) == ["6,000", "7,000", "0", "1,000"]
    expect tab.is_visible("Overspent") and tab.count(css(".daily-hours")) == 0
  })
}

test "the months are rounded so that they add up to the light used" {
  play(() => {
    library = library_on_march(1)
    for date in ["2027-01-11", "2027-02-01"] {
      accept_as(library.cora, hand_in_as(library.ann, library.id, date, [("10:00", "10:01", 90)]))
    }

    expect library.on_page(".stats dd:first-of-type")[1] == "3"
    expect library.on_page("tbody tr > *") == ["January", "1 min", "2", "February", "1 min", "1"]
  })
}

// ## The charts

// The library is allowed 8,000 lux-hours. It used 800 on January 11 and 1,200 on February 1, and
// has 400 waiting for February 2. That leaves 3 h 30 min on each of the eight open days.
fn charted_library() -> BrowserTab {
  (cora, ann) = before_march_weekends()
  library = add_room(cora, "Library", 200, 8_000)
  accept_as(cora, hand_in_as(ann, library, "2027-01-11", [("09:00", "12:00", 100)]))
  accept_as(cora, hand_in_as(ann, library, "2027-01-11", [("11:00", "13:00", 300)]))
  accept_as(cora, hand_in_as(ann, library, "2027-02-01", [("15:00", "17:00", 600)]))
  _ = hand_in_as(ann, library, "2027-02-02", [("10:00", "12:00", 200)])
  ann.open_tab("/rooms/{library}")
}

test "the running total climbs on the right days, and the suggested hours end at the allowance" {
  play(() => {
    tab = charted_library()
    expect tab.texts(css(".rule"))[..5] == ["0", "2,000", "4,000", "6,000", "8,000"]
    expect points_of(tab, "used")
      == "0,100.0 10,100.0 11,90.0 31,90.0 32,75.0 32,75.0 33,75.0 60,75.0"
    expect points_of(tab, "reported").ends_with("32,75.0 33,70.0 60,70.0")
    expect points_of(tab, "ahead").starts_with("59,70.0 64,70.0 65,61.")
    expect points_of(tab, "ahead").ends_with(" 87,0.0")
    expect points_of(tab, "even").starts_with("0,100.0 64,100.0 65,87.5 ")
    expect tab.attribute(css("line.limit"), "y1") == "0.0"
    expect tab.texts(css("tbody td, tbody th"))
      == ["January", "4 h", "800", "February", "2 h", "1,200"]
  })
}

test "the line ahead skips rest days, and climbs by the held light, even past the allowance" {
  play(() => {
    library = library_on_march(1)
    _ = library.make(rest("2027-03-02", "2027-03-09"))
    for date in ["2027-02-01", "2027-03-10", "2027-03-20"] {
      _ = library.make(booking("Filming", date, date, ("08:00", "09:00", 1_000)))
    }

    // March 1 and 10 each get 5 h, which is 500 lux-hours. February's light is added to March 1.
    tab = library.ann.open_tab("/rooms/{library.id}")
    expect points_of(tab, "ahead")
      == "59,100.0 59,100.0 60,62.5 68,62.5 69,25.0 78,25.0 79,0.0 79,0.0"
    tab.close()

    _ = library.cora.send(Server.rooms.set_allowance(library.id, Edit.of(4_000, 1_500), "Faded"))
    skip_days(11)
    later = library.ann.open_tab("/rooms/{library.id}")
    expect points_of(later, "ahead") == "70,100.0 70,100.0 71,33.3 78,33.3 79,0.0 79,0.0"
    expect later.attribute(css("line.limit"), "y1") == "50.0"
  })
}

test "the year of light draws each counted spell at its day, time and brightness" {
  play(() => {
    tab = charted_library()
    expect tab.count(css("rect.spell")) == 4
    for (shade, place) in [
      ("dim", "[x='10'][y='0.0'][height='22.2']"),
      ("bright", "[x='10'][y='22.2'][height='22.2']"),
      ("glaring", "[x='31'][y='66.7'][height='22.2']"),
      ("usual", "[x='32'][y='11.1'][height='22.2']"),
    ] {
      expect tab.count(css("rect.shade-{shade}{place}")) == 1
    }

    tab.point_at(css("[aria-label^='Running total']"), 10.5, 50.0)
    expect tab.texts(css(".readout"))
      == ["800 lux-hours used by Mon, Jan 11.", "Mon, Jan 11: open 4 h, for 800 lux-hours."]
  })
}

test "either chart can be read a day at a time with just the keyboard" {
  play(() => {
    tab = charted_library()
    chart = each(css("[aria-label^='Running total']"), css("[aria-label^='When the shutters']"))
    expect tab.attribute(chart, "tabindex") == "0"
    tab.press_in(chart, "left")
    expect tab.texts(css(".readout"))[0] == "2,000 lux-hours used by Mon, Mar 1."
    for _ in 0..7 { tab.press("shift+left") }
    expect tab.texts(css(".readout"))
      == ["800 lux-hours used by Mon, Jan 11.", "Mon, Jan 11: open 4 h, for 800 lux-hours."]

    // It stops at the start of the year.
    for key in ["shift+left", "shift+left", "right"] { tab.press(key) }
    expect tab.texts(css(".readout"))[0] == "0 lux-hours used by Sat, Jan 2."
  })
}

test "a closed day, a day with no sheet and a day to come are told apart" {
  play(() => {
    library = library_on_march(2)
    _ = library.hand_in(2, [])
    expect library.hours_shown() == ["4 h"]
    tab = library.ann.open_tab("/")
    expect tab.texts(css(".news small")) == ["Closed all day today", "1 day without a sheet"]

    tab.click("Library")
    tab.press_in(css("[aria-label^='When the shutters']"), "left")
    expect tab.texts(css(".readout"))[1] == "Tue, Mar 2: closed all day."
    tab.press("left")
    expect tab.texts(css(".readout"))[1] == "Mon, Mar 1 has no sheet."
    for _ in 0..2 { tab.press("right") }
    expect tab.texts(css(".readout"))[0] == "Wed, Mar 3 is still to come."
  })
}
