// Bookings and rests, through the page.
import calls
import test_tabs { css }
import server/scenarios { wait }
import ./helpers {
  filming, invited, library_on_march, rest, signed_in, skip_days, type_days, type_times,
}
import ./main { play }
import ./rooms

with scenarios, test_tabs

test "a conservator books light, rests the room, and changes and cancels a plan" {
  play(() => {
    library = library_on_march(1)
    tab = library.cora.open_tab("/rooms/{library.id}")
    expect tab.is_visible("There are no bookings or rests.") and tab.count(css(".held")) == 0
    tab.click("Book light")
    tab.type("Title", "Filming")
    type_days(tab, "2027-03-20", "2027-03-20")
    type_times(tab, "09:00", "11:00", "500")
    tab.click("Save")
    expect tab.is_visible("1,000 lux-hours are held for bookings in 2027.")
    expect tab.texts(css(".stats dd:first-of-type")) == ["4,000", "0", "0", "4,000"]
    expect tab.texts(css(".daily-hours strong")) == ["3 h"]
    expect tab.has_text(
      css(".working"),
      "left, less the 1,000 held for bookings, shared over 10 open",
    )

    tab.click("Rest the room")
    tab.type("Title", "Repairs")
    type_days(tab, "2027-03-03", "2027-03-04")
    tab.click("Save")
    expect tab.texts(css(".daily-hours strong")) == ["3 h 45 min"]
    tab.click("Change Filming")
    type_times(tab, "09:00", "09:01", "61")
    tab.click("Save")
    expect tab.is_visible("2 lux-hours are held for bookings in 2027.")
    tab.click("Cancel Filming")
    tab.click("Cancel the plan")
    expect tab.texts(css(".daily-hours strong")) == ["5 h"] and not tab.is_visible("Change Filming")

    guide = library.ann.open_tab("/rooms/{library.id}")
    expect guide.texts(css(".plans strong, .plans .badge, .plans .when")) == [
      "Repairs",
      "Rest",
      "Wed, Mar 3 to Thu, Mar 4, 2027",
      "Filming",
      "Booking",
      "Cancelled",
      "Sat, Mar 20, 2027 · 9:00 AM to 9:01 AM at 61 lux",
    ]
    expect guide.texts(css(".plans small"))[0]
      .starts_with("Last changed by Conservator, Mar 1, 2027")
    expect guide.count(css("#plans button")) == 0
  })
}

test "a form shows what its plan would do to the hours, and saves nothing by that" {
  play(() => {
    library = library_on_march(1)
    tab = library.cora.open_tab("/rooms/{library.id}")
    tab.click("Book light")
    type_days(tab, "2027-03-20", "2027-03-20")
    expect tab.count(css(".preview")) == 0
    type_times(tab, "09:00", "11:00", "500")
    expect tab.is_visible("Daily hours: 4 h now, and 3 h once this is saved.")
    expect library.plans().is_empty() and library.hours() == "4:00"
    tab.type("Title", "Filming")
    tab.click("Save")

    // A change takes the place of the saved plan, even if it moves to next year.
    tab.click("Change Filming")
    type_times(tab, "12:00", "13:00", "500")
    expect tab.is_visible("Daily hours: 3 h now, and 3 h 30 min once this is saved.")
    type_days(tab, "2028-03-20", "2028-03-20")
    expect tab.is_visible("Daily hours: 3 h now, and 4 h once this is saved.")
    tab.click("Cancel")

    tab.click("Rest the room")
    type_days(tab, "2027-03-01", "2027-03-10")
    expect tab.is_visible("Daily hours: 3 h now, and no open days left once this is saved.")
    type_days(tab, "2028-03-01", "2028-03-10")
    expect tab.count(css(".preview")) == 0 and library.hours() == "3:00"
  })
}

test "the form says why a plan is refused" {
  play(() => {
    library = library_on_march(1)
    tab = library.cora.open_tab("/rooms/{library.id}")
    tab.click("Book light")
    tab.type("Title", "Filming")
    for (first_day, last_day, closed, lux, reason) in [
      ("2027-03-20", "2027-03-19", "13:00", "100", "The last day can't be before the first."),
      ("2027-12-31", "2028-01-01", "13:00", "100", "begin and end in the same year."),
      ("2029-03-20", "2029-03-20", "13:00", "100", "for this year or next year."),
      ("2027-03-20", "2027-03-20", "11:00", "100", "have to open before they close."),
      ("2027-03-20", "2027-03-20", "13:00", "0", "Enter a whole number of lux"),
      ("2027-03-20", "2027-03-20", "13:00", "4003", "3 lux-hours over its allowance for 2027."),
    ] {
      type_days(tab, first_day, last_day)
      type_times(tab, "12:00", closed, lux)
      tab.click("Save")
      expect tab.has_text(css("dialog"), reason)
    }

    expect library.plans().is_empty()
  })
}

test "a form that was open while someone else changed its plan is stopped once" {
  play(() => {
    library = library_on_march(1)
    (id, dan) = (library.make(rest("2027-03-03", "2027-03-04")), invited("dan", :conservator).0)
    tab = library.cora.open_tab("/rooms/{library.id}")
    tab.click("Change Rest")
    tab.type("Title", "Repairs")
    has_heard = each(false, true)
    if not has_heard { tab.hide() }
    _ = dan.send(library.changing(id, rest("2027-03-03", "2027-03-09")))
    if has_heard { wait(15s) } else { tab.show() }
    tab.click("Save")
    expect tab.has_text(css("dialog"), "changed") and library.plans()[0].name == "dan"
    tab.click("Save")
    expect library.plans()[0].details == rest("2027-03-03", "2027-03-09", title: "Repairs")
  })
}

test "a past year and a retired room list their plans and held light, but offer no changes" {
  play(() => {
    library = library_on_march(1)
    _ = (library.make(filming("2027-03-01")), library.make(filming("2028-03-01", lux: 100)))
    skip_days(306)
    cora = signed_in("admin")
    tab = cora.open_tab("/rooms/{library.id}?year=2027")
    expect tab.texts(css(".plans .badge")) == ["Booking", "Waiting for its sheet"]
    expect tab.texts(css(".held"))[0].starts_with("3,000 ") and tab.count(css("#plans button")) == 0
    cora.send(Server.rooms.set_retired(library.id, true))
    tab.visit("/rooms/{library.id}")
    expect tab.texts(css(".plans .badge")) == ["Booking"]
    expect tab.texts(css(".held"))[0].starts_with("300 ") and tab.count(css("#plans button")) == 0
  })
}
