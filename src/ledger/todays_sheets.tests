// The daily hours stay steady through the day, and the screens say what's left of them.
import test_tabs { css }
import server/scenarios { kill, start, wait }
import ../../share/report { Status }
import ../../share/season { Season, Weekday }
import ../helpers {
  accept_as, add_plan, add_sheet, after_ten, allowance, booking, clock, day, hand_in_as, joined,
  library_on_march, points_of, rest, return_as, save_season, saved_house, saved_library, TestRoom,
  type_days, type_times, withdraw_as,
}
import ../ledger { of_room }
import ../main { play }

with scenarios, test_tabs

test "a sheet for today comes off today's hours, and counts as usual from tomorrow" {
  play(() => {
    library = library_on_march(1)
    expect library.hours_shown() == ["4 h"]
    sheet = library.hand_in(1, [("10:00", "11:00", 100)])
    expect library.hours_shown() == ["4 h", "3 h left today"]
    tab = library.ann.open_tab("/rooms/{library.id}")
    expect tab.texts(css(".stats dd:first-of-type")) == ["4,000", "0", "100", "3,900"]
    tab.close()
    accept_as(library.cora, sheet)
    expect library.hours_shown() == ["4 h", "3 h left today"]

    // The time of day makes no difference, even after the doors have closed.
    kill()
    wait(14h)
    start([])
    expect library.hours_shown() == ["4 h", "3 h left today"]
    wait(1h)
    expect library.hours_shown() == ["4 h 15 min"]
  })
}

test "a minute on two sheets comes off once, and stays off unless both are withdrawn" {
  play(() => {
    (library, tom) = (library_on_march(1), joined("tom"))
    anns = library.hand_in(1, [("10:00", "12:00", 100)])
    toms = hand_in_as(tom, library.id, "2027-03-01", [("11:00", "12:50", 80)])
    expect library.hours_shown() == ["4 h", "1 h 10 min left today"]
    withdraw_as(tom, toms)
    expect library.hours_shown() == ["4 h", "2 h left today"]
    return_as(library.cora, anns)
    expect library.hours_shown() == ["4 h", "2 h left today"]
    again = hand_in_as(tom, library.id, "2027-03-01", [("11:00", "12:50", 80)])
    expect library.hours_shown() == ["4 h", "1 h 10 min left today"]
    withdraw_as(tom, again)
    withdraw_as(library.ann, anns)
    _ = hand_in_as(tom, library.id, "2027-03-01", [])
    expect library.hours_shown() == ["4 h"]
  })
}

// It's March 10, and the room has had its 4 h on each earlier day.
fn library_on_last_day() -> TestRoom {
  library = library_on_march(10)
  for date in 1..=9 { library.hand_in_and_accept(date, [("10:00", "14:00", 100)]) }

  library
}

test "on the season's last day, the afternoon guide can use what the morning left" {
  play(() => {
    library = library_on_last_day()
    _ = library.hand_in(10, [("10:00", "12:00", 100)])
    expect library.hours_shown() == ["4 h", "2 h left today"]
    _ = hand_in_as(joined("tom"), library.id, "2027-03-10", [("12:00", "14:00", 100)])
    expect library.hours_shown() == ["4 h", "None left today"]
  })
}

test "booked time doesn't come off today's hours, and a dim sheet for it doesn't raise them" {
  play(() => {
    library = library_on_march(1)
    _ = library.make(booking("Filming", "2027-03-01", "2027-03-01", ("08:00", "10:00", 500)))
    expect library.hours_shown() == ["3 h"]
    _ = library.hand_in(1, [("08:00", "10:00", each(500, 50))])
    expect library.hours_shown() == ["3 h"] and library.ledger().budget.held == 0
    _ = hand_in_as(joined("tom"), library.id, "2027-03-01", [("10:00", "11:00", 100)])
    expect library.hours_shown() == ["3 h", "2 h left today"]
  })
}

test "an earlier day's sheet changes the hours and the time left at once" {
  play(() => {
    library = library_on_march(2)
    _ = library.hand_in(2, [("10:00", "12:00", 100)])
    expect library.hours_shown() == ["4 h", "2 h left today"]
    _ = hand_in_as(joined("tom"), library.id, "2027-03-01", [("10:00", "17:00", 100)])
    expect library.hours_shown() == ["3 h 30 min", "1 h 30 min left today"]
  })
}

test "on a closed day, today's sheets count at once" {
  play(() => {
    library = library_on_march(1)
    save_season(library.cora, Season {
      first_day: day("2027-03-02"),
      last_day: day("2027-03-11"),
      weekdays: Weekday.all,
      doors_open: clock("10:00"),
      doors_close: clock("17:00"),
    })

    expect library.hours_shown() == ["4 h"]
    _ = library.hand_in(1, [("10:00", "12:00", 100)])
    expect library.hours_shown() == ["3 h 45 min"]
  })
}

test "so they do on a rest day" {
  play(() => {
    library = library_on_march(1)
    _ = library.make(rest("2027-03-01", "2027-03-01"))
    expect library.hours() == "4:15"
    _ = library.hand_in(1, [("10:00", "12:00", 100)])
    expect library.hours_shown() == ["Resting"] and library.hours() == "4:00"
  })
}

test "a sheet cuts today's hours only if keeping to them would now overspend" {
  play(() => {
    library = library_on_march(1)
    (closed, lux, shown): (Str, Int, List<Text>) = each(
      ("17:00", 50, ["4 h", "None left today"]),
      ("17:00", 100, ["3 h 30 min", "None left today"]),
      ("11:00", 200, ["3 h 45 min", "2 h 45 min left today"]),
      ("11:00", 3_900, ["Keep shut"]),
      ("11:00", 4_001, ["Keep shut"]),
    )
    sheet = library.hand_in(1, [("10:00", closed, lux)])
    expect library.hours_shown() == shown

    // A returned sheet's reading counts for nothing, but its time is still spent.
    return_as(library.cora, sheet)
    expect library.hours_shown()
      == if closed == "11:00" {
        ["4 h", "3 h left today"]
      } else {
        ["3 h 30 min", "None left today"]
      }
  })
}

test "after a bright morning on the last day, the time left is what the allowance still has" {
  play(() => {
    library = library_on_last_day()
    _ = library.hand_in(10, [("10:00", "11:00", 300)])
    expect library.hours_shown() == ["2 h", "1 h left today"]
  })
}

// ## The form, the chart and the explanation

test "a plan's form and the chart's line ahead agree with the hours and the time left" {
  play(() => {
    library = library_on_march(1)
    _ = library.hand_in(1, [("10:00", "11:00", 100)])
    tab = library.cora.open_tab("/rooms/{library.id}")
    tab.click("Book light")
    tab.type("Title", "Filming")
    type_days(tab, "2027-03-20", "2027-03-20")
    type_times(tab, "09:00", "11:00", "500")
    expect tab.is_visible("Daily hours: 4 h now, and 3 h once this is saved.")
    tab.click("Save")
    expect library.hours_shown() == ["3 h", "2 h left today"]

    // The line begins at 100 lux-hours, climbs by 200 today and 300 tomorrow, and ends at 4,000.
    expect tab.texts(css(".rule"))[..5] == ["0", "1,000", "2,000", "3,000", "4,000"]
    expect points_of(tab, "ahead").starts_with("59,97.5 59,97.5 60,92.5 60,92.5 61,85.0 ")
    expect points_of(tab, "ahead").ends_with(" 69,25.0 78,25.0 79,0.0 79,0.0")

    // Resting today makes its sheet count at once, which leaves 2,900 lux-hours for five days.
    tab.click("Rest the room")
    type_days(tab, "2027-03-01", "2027-03-05")
    expect tab.is_visible("Daily hours: 3 h now, and 5 h 45 min once this is saved.")
  })
}

test "the page explains the hours by the figures that leave out today's sheets" {
  play(() => {
    library = library_on_march(2)
    _ = library.hand_in(1, [("10:00", "12:00", 100)])
    return_as(library.cora, library.hand_in(1, [("12:00", "13:00", 100)]))
    _ = library.make(booking("Filming", "2027-03-02", "2027-03-02", ("08:00", "10:00", 500)))
    rest_of_it = "shared over 9 open days at 100 lux, and rounded down to a quarter of an hour."
    expect library.on_page(".working p") == [
      "That's the 3,800 lux-hours left, less the 1,000 held for bookings, less what's set aside, {rest_of_it}",
      "100 lux-hours are set aside for returned sheets.",
    ]

    _ = library.hand_in(2, [("08:00", "10:00", 500)])
    return_as(library.cora, library.hand_in(2, [("09:00", "12:00", 100)]))
    expect library.hours_shown() == ["3 h", "1 h left today"]
    expect library.on_page(".working p") == [
      "Leaving out today's sheets, that's the 3,800 lux-hours left, less the 1,000 held for bookings, less the 100 set aside for other days, {rest_of_it}",
      "Today's sheets have 2 h that isn't booked, which comes off today's hours.",
      "300 lux-hours are set aside for returned sheets.",
    ]
  })
}

test "the page says when today's sheets have cut the hours" {
  play(() => {
    library = library_on_march(1)
    _ = library.hand_in(1, [("10:00", "11:00", 200)])
    expect library.on_page(".working p") == [
      "Without today's sheets it would have 4 h a day. That's the 4,000 lux-hours left, shared over 10 open days at 100 lux, and rounded down to a quarter of an hour.",
      "With today's sheets, that would overspend the allowance, so the hours are cut to the most that won't.",
      "Today's sheets have 1 h that isn't booked, which comes off today's hours.",
    ]
  })
}

// ## Against a room that has no sheets for today

// Some whole hours from 10:00 on.
data Stint { from: Hour, hours: Hour, lux: u8 }
type Hour = Int where 0 <= it <= 5

fn Stint.reading(self) -> (Text, Text, Int) {
  (after_ten(@from * 60), after_ten((@from + @hours + 1) * 60), Int(@lux) * 2 + 1)
}

test "the daily hours are those of a room with no sheets for today, unless they'd overspend" (
  lux_hours: u16,
  is_last_day: Bool,
  booked: Stint?,
  sheets: List<(Stint, Status)>,
) {
  var db = saved_house(), room = saved_library()
  today = day(if is_last_day { "2027-03-28" } else { "2027-03-20" })
  room.allowances = [allowance(lux_hours / 2, "2027-01-01")]
  if booked?.reading() is some((opened, closed, lux)) {
    add_plan(edit db, booking("Film", "{today}", "{today}", (opened, closed, lux)))
  }

  morning = of_room(db, "library", room, 2027, today).budget
  hours = morning.daily_minutes() else panic("it's open")
  for (stint, status) in sheets {
    (opened, closed, lux) = stint.reading()
    add_sheet(edit db, "library", "{today}", status, [(opened, closed, lux)])
    now = of_room(db, "library", room, 2027, today).budget
    expect now.without_todays_sheets() == morning
    minutes_to_come =
      max(0, hours - now.today.minutes_spent) + hours * (now.days_left - 1 + now.days_missing)
    would_overspend = now.committed() + minutes_to_come * 200 > now.allowance * 60
    shown = now.daily_minutes() else panic("it's open")
    expect if would_overspend and hours > 0 { shown < hours } else { shown == hours }
  }
}
