// Which days a room owes a sheet for.
import calls { Edit }
import test_tabs { css }
import server/scenarios
import ../board
import ../calendar
import ../helpers {
  accept_as, add_room, allowance, before_march_weekends, day, hand_in_as, library_on_march,
  report_of, rest, return_as, saved_house, saved_library, signed_in, skip_days, TestRoom,
  withdraw_as,
}
import ../ledger { of_room }
import ../main { play }
import ../room { Room }
import ../rooms
import ../sheets

with scenarios, test_tabs

// As days of the month.
fn days_missing(room: TestRoom) -> List<Int> {
  room.ledger().missing_days.map(date => Int(date.day))
}

test "a past open day is missing unless a sheet counts for it, even one that says it stayed shut" {
  today = day("2027-03-20")
  expect of_room(saved_house(), "library", saved_library(), 2027, today).missing_days
    == [day("2027-03-07"), day("2027-03-14")]
  expect of_room(saved_house(), "library", saved_library(), 2026, today).missing_days.is_empty()

  newer = Room { ..saved_library(), allowances: [allowance(5_000, "2027-03-14")] }
  expect of_room(saved_house(), "attic", newer, 2027, today).missing_days == [day("2027-03-14")]
}

test "the light of a day whose sheet is late or returned isn't offered again" {
  play(() => {
    library = add_room(before_march_weekends().0, "Library", 200, 6_400)
    skip_days(6)

    // Yesterday was the first of eight open days, and the guides kept to its four hours.
    (cora, ann) = (signed_in("admin"), signed_in("ann"))
    if each(false, true) {
      return_as(cora, hand_in_as(ann, library, "2027-03-06", [("11:00", "15:00", 2_000)]))
    }

    expect ann.send(Server.board.today()).rooms[0].budget.daily_minutes() == 240
  })
}

test "a day without a sheet leads to a form for that room and day" {
  play(() => {
    library = add_room(before_march_weekends().0, "Library", 200, 6_000)
    skip_days(12)
    tab = signed_in("ann").open_tab("/rooms/{library}")
    expect tab.texts(css(".missing-days a")) == ["Sun, Mar 7", "Sat, Mar 6"]
    expect tab.has_text(css(".working"), "over 6 open days and the 2 without a sheet, at 200 lux")
    expect tab.count(css("rect.missing[x='64'], rect.missing[x='65']")) == 2
    tab.click("Sat, Mar 6")
    tab.click("They stayed closed")
    tab.click("Hand it in")
    tab.click("Library")
    expect tab.texts(css(".missing-days a")) == ["Sun, Mar 7"]
  })
}

test "the card counts every missing day, and the page offers the latest 24" {
  play(() => {
    library = library_on_march(27, last_day: 31)
    expect library.hours_shown() == ["1 h 15 min"]
    expect library.ann.open_tab("/").is_visible("26 days without a sheet")
    expect library.on_page(".missing-days a").map(it => Text(it["Mon, ".size..]))
      == List.filled_by(24, i => Text("Mar {26 - i}"))
    expect library.on_page(".missing-days .muted") == ["and 2 earlier"]
  })
}

test "a rest day is never missing, and a sheet on it counts" {
  play(() => {
    library = library_on_march(6)
    (ann, cora) = (library.ann, library.cora)
    accept_as(cora, hand_in_as(ann, library.id, "2027-03-01", [("10:00", "12:00", 100)]))
    expect library.ledger().missing_days.size == 4 and library.hours() == "4:00"
    id = library.make(rest("2027-03-02", "2027-03-04"))
    expect library.ledger().missing_days == [day("2027-03-05")] and library.hours() == "6:15"
    _ = hand_in_as(ann, library.id, "2027-03-03", [("10:00", "11:00", 100)])
    expect library.hours() == "6:00"
    library.cancel(id)
    expect library.ledger().missing_days.map(it => it.day) == [2, 4, 5]
      and library.hours() == "4:30"
  })
}

test "a room's first sheet is still its first when it's returned, but not once it's withdrawn" {
  play(() => {
    library = library_on_march(5, added_on: 5)
    figures = ".daily-hours strong, .set-aside, .missing-days a"
    expect library.on_page(figures) == ["6 h 30 min"]

    report = report_of(library.id, "2027-03-01", [("10:00", "14:00", 100)])
    id = library.ann.send(Server.sheets.hand_in(report, ""))
    accept_as(library.cora, id)
    return_as(library.cora, id)
    expect library.on_page(figures)
      == ["4 h", "Thu, Mar 4", "Wed, Mar 3", "Tue, Mar 2", "Mon, Mar 1"]

    _ = library.ann.send(Server.sheets.correct(id, Edit.of(report, report), ""))
    expect library.on_page(figures) == ["4 h", "Thu, Mar 4", "Wed, Mar 3", "Tue, Mar 2"]

    withdraw_as(library.ann, id)
    expect library.on_page(figures) == ["6 h 30 min"]
  })
}

// ## Retired rooms

// It's March 1, and the day's sheet is in. That leaves 3,800 lux-hours, for every day to March 20.
fn after_first_day() -> TestRoom {
  library = library_on_march(1, last_day: 20)
  library.hand_in_and_accept(1, [("10:00", "12:00", 100)])
  library
}

fn retire_for(room: TestRoom, days: Int) {
  room.cora.send(Server.rooms.set_retired(room.id, true))
  skip_days(days)
  room.cora.send(Server.rooms.set_retired(room.id, false))
}

test "a room that's brought back owes no sheets for the days that it was retired" {
  play(() => {
    library = after_first_day()
    retire_for(library, 10)
    tab = library.cora.open_tab("/")
    expect tab.texts(css(".daily-hours strong, .news")) == ["3 h 45 min", "No sheet yet today"]
  })
}

test "the day that it was retired and the day that it came back still need a sheet, each time" {
  play(() => {
    library = after_first_day()
    skip_days(2)
    retire_for(library, 8)
    tab = library.cora.open_tab("/rooms/{library.id}")
    expect tab.texts(css(".daily-hours strong, .missing-days a"))
      == ["3 h", "Wed, Mar 3", "Tue, Mar 2"]
    tab.close()

    skip_days(1)
    retire_for(library, 3)
    expect days_missing(library) == [2, 3, 11, 12]
    expect library.cora.open_tab("/").texts(css(".daily-hours strong")) == ["3 h 45 min"]
  })
}

test "a sheet that's handed in afterward for a retired day counts like any other" {
  play(() => {
    library = after_first_day()
    retire_for(library, 10)
    id = library.hand_in(5, [("10:00", "13:00", 200)])
    expect library.cora.send(Server.board.today()).rooms[0].budget.daily_minutes() == 3 * 60
    return_as(library.cora, id)
    expect library.cora.send(Server.board.today()).rooms[0].budget.daily_minutes() == 3 * 60 + 30
    expect days_missing(library).is_empty()
  })
}

test "the house's clock says which days those were, even if it's put back between two retirements" {
  play(() => {
    library = after_first_day()
    retire_for(library, 4)

    // It's 09:00 on March 5 in UTC, and still March 4 in Honolulu.
    to_honolulu: Edit<Text?> = Edit.of(some("UTC"), some("Pacific/Honolulu"))
    _ = library.cora.send(Server.calendar.set_time_zone(to_honolulu))
    retire_for(library, 4)
    skip_days(1)
    expect days_missing(library) == [4, 5, 8]
  })
}

test "a retired room lists its missing days, which can't be handed in until it's brought back" {
  play(() => {
    library = library_on_march(5)
    library.cora.send(Server.rooms.set_retired(library.id, true))
    tab = library.ann.open_tab("/rooms/{library.id}")
    expect tab.texts(css(".missing-days > *"))
      == ["Thu, Mar 4", "Wed, Mar 3", "Tue, Mar 2", "Mon, Mar 1"]
    expect tab.has_text(css("main"), "bring it back first")
      and tab.count(css(".missing-days a")) == 0
    tab.close()

    skip_days(3)
    office = library.cora.open_tab("/rooms/{library.id}")
    listed = office.texts(css(".missing-days > *"))
    expect listed == ["Fri, Mar 5", "Thu, Mar 4", "Wed, Mar 3", "Tue, Mar 2", "Mon, Mar 1"]
    office.click("Change")
    office.click("Bring this room back")
    expect office.texts(css(".missing-days a")) == listed and library.hours() == "5:00"
    expect not office.has_text(css("main"), "bring it back first")
  })
}

test "a retired room's earlier years keep their missing days" {
  play(() => {
    library = library_on_march(1)
    skip_days(310)  // That's January 5, 2028.
    cora = signed_in("admin")
    cora.send(Server.rooms.set_retired(library.id, true))
    expect cora.open_tab("/rooms/{library.id}?year=2027")
        .texts(css(".missing-days > *"))
        .map(it => Text(it["Mon, ".size..]))
      == List.filled_by(10, i => Text("Mar {10 - i}"))
  })
}

test "a retirement whose first day wasn't saved excuses no days, though a later one does" {
  var room = Room { ..saved_library(), is_retired: true }
  room.set_retired(true, day("2027-03-01"))
  expect of_room(saved_house(), "library", room, 2027, day("2027-03-10")).missing_days
    == [day("2027-03-07")]
  room.set_retired(false, day("2027-03-10"))
  room.set_retired(true, day("2027-03-11"))
  room.set_retired(false, day("2027-03-20"))
  expect of_room(saved_house(), "library", room, 2027, day("2027-03-20")).missing_days
    == [day("2027-03-07")]
}

// `hand_in` is for this many days ago, and is skipped if the room is retired.
type Action = retire | bring_back | wait(Days) | hand_in(Days)
type Days = Int where 0 <= it <= 3
type Actions = List<Action> where it.size <= 6

// The model only notes each day of March on which the room was in use, however briefly.
test "a day is missing just if it has no sheet, and the room was in use for some of it" (
  early: Actions,
  late: Actions,
) {
  set_time_limit(3m)
  play(() => {
    library = after_first_day()
    var today = 1, is_retired = false, in_use = Set.of([1]), with_sheets = Set.of([1])
    (repairs, reopening): (List<Action>, List<Action>) =
      ([:retire, :wait(2)], [:bring_back, :wait(1)])
    for action in early + repairs + late + reopening {
      match action {
        :retire | :bring_back => {
          is_retired = action is :retire
          library.cora.send(Server.rooms.set_retired(library.id, is_retired))
        }
        :wait(days) => {
          if today + days > 20 { continue }
          skip_days(days)
          if not is_retired {
            for date in today..today + days { in_use.add(date) }
          }

          today += days
        }
        :hand_in(days_ago) => {
          if is_retired or days_ago >= today { continue }
          _ = library.hand_in(today - days_ago, [])
          with_sheets.add(today - days_ago)
        }
      }

      if not is_retired { in_use.add(today) }
      expect days_missing(library) == List
        .filled_by(today - 1, i => i + 1)
        .filter(date => in_use.has(date) and not with_sheets.has(date))
    }
  })
}
