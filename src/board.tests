import test_tabs { css }
import server/scenarios { becomes_true, wait }
import ./helpers {
  accept_as, add_room, before_march_weekends, booking, hand_in_as, joined, library_on_march,
  signed_in, skip_days,
}
import ./main { play }

with scenarios, test_tabs

test "each room shows the hours that it can afford, and the light that it has used" {
  play(() => {
    (cora, ann) = before_march_weekends()
    library = add_room(cora, "Library", 200, 6_000)
    _ = add_room(cora, "Hall", 100, 90_000)
    _ = add_room(cora, "Closet", 200, 399)
    bedroom = add_room(cora, "Bedroom", 50, 100)
    accept_as(cora, hand_in_as(ann, library, "2027-03-01", [("10:00", "13:00", 100)]))
    accept_as(cora, hand_in_as(joined("bo"), library, "2027-03-01", [("12:00", "14:00", 300)]))
    _ = hand_in_as(ann, library, "2027-02-27", [("10:00", "12:30", 200)])
    accept_as(cora, hand_in_as(ann, bedroom, "2027-02-27", [("10:00", "12:00", 80)]))

    // The library has 4,700 lux-hours for eight days at 200 lux, which is 2 h 56 min a day.
    tab = ann.open_tab("/")
    expect tab.texts(css(".daily-hours strong"))
      == ["2 h 45 min", "5 h 30 min", "Keep shut", "Keep shut"]
    expect tab.texts(css(".daily-hours span")) == [
      "a day, at 200 lux",
      "the whole visiting day, at 100 lux",
      "not even 15 min a day at 200 lux",
      "60 lux-hours over the allowance",
    ]
    expect tab.texts(css(".meter small"))[0] == "800 of 6,000 lux-hours used, 500 waiting"
    expect tab.texts(css(".news"))[..2] == ["Open 4 h today", "No visitors today"]
    expect tab.has_text(css("hgroup"), "next opens on Sat, Mar 6, with 8 open days left.")

    expect (tab.attribute(css(".room-card:first-child .used"), "style") else "").contains(
      "width: 13.3"
    )
    expect (tab.attribute(css(".room-card:first-child .waiting"), "style") else "").contains(
      "width: 8.3"
    )

    // Half of its visiting day leaves each shutter halfway between 26 wide and 5.
    expect tab.attribute(css(".room-card:first-child .leaf:nth-of-type(2)"), "width") == "15.5"
  })
}

test "the hours follow the days that are left, through a restart, until the season is over" {
  play(() => {
    (cora, _) = before_march_weekends()
    library = add_room(cora, "Library", 200, 800)
    skip_days(26)
    ann = signed_in("ann")
    tab = ann.open_tab("/")
    expect tab.is_visible("30 min") and tab.is_visible("6 days without a sheet")
    expect tab.is_visible("No sheet yet today")
    expect tab.has_text(css("hgroup"), "2 open days left, counting today.")

    // Sheets that say that the shutters stayed closed give those days' shares to the rest.
    for date in [6, 7, 13, 14, 20, 21, 27] {
      _ = hand_in_as(ann, library, "2027-03-{date.zero_pad(2)}", [])
    }

    expect becomes_true(15s, () => tab.is_visible("2 h"))

    // A page that's left open overnight catches up by itself.
    wait(16h)
    expect tab.is_visible("4 h")
    wait(24h)
    expect tab.is_visible("Season over") and tab.is_visible("800 lux-hours to spare")
  })
}

test "a card's hours stay just under its name when its neighbor has bookings" {
  play(() => {
    library = library_on_march(1)
    _ = add_room(library.cora, "Hall", 100, 4_000)
    for title in ["Dusting", "Filming"] {
      _ = library.make(booking(title, "2027-03-01", "2027-03-01", ("08:00", "09:00", 50)))
    }

    tab = library.ann.open_tab("/")
    tab.resize(1_200, 800)
    (names, hours) = (tab.bounding_boxes(css(".heading")), tab.bounding_boxes(css(".daily-hours")))
    expect names[0].y == names[1].y and hours[0].y == hours[1].y
    expect 0.0 <= hours[1].y - (names[1].y + names[1].height) < 10.0
  })
}

test "a new house says what to do first" {
  play(() => {
    (office, tab) = (signed_in("admin").open_tab("/"), joined("ann").open_tab("/"))
    expect office.is_visible("Set the season") and office.is_visible("Add a room")
    expect not tab.is_visible("Set the season") and not tab.is_visible("Add a room")
    expect tab.is_visible("The conservator hasn't added any rooms yet.")
  })
}
