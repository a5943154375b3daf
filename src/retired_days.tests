// Which days a room owes a sheet for, while it's retired and once it has been brought back.
import calls { Edit }
import test_tabs { css }
import server/scenarios
import ./board
import ./calendar
import ./helpers { library_on_march, return_as, signed_in, skip_days, TestRoom }
import ./main { play }
import ./rooms

with scenarios

// It's March 1, and the day's sheet is in. That leaves 3,800 lux-hours, for every day to March 20.
fn after_first_day() -> TestRoom {
  library = library_on_march(1, last_day: 20)
  library.hand_in_and_accept(1, [("10:00", "12:00", 100)])
  library
}

fn retire_for(room: TestRoom, days: Int) {
  room.cora.send(Server.rooms.set_retired(room.id, true))
  skip_days(days)
  room.cora.send(Server.rooms.set_retired(room.id, false))
}

// As days of the month.
fn days_missing(room: TestRoom) -> List<Int> { room.ledger().gaps.map(date => Int(date.day)) }

test "a room that's brought back owes no sheets for the days that it was retired" with test_tabs {
  play(() => {
    library = after_first_day()
    retire_for(library, 10)
    tab = library.cora.open_tab("/")
    expect tab.texts(css(".daily-hours strong, .news")) == ["3 h 45 min", "No sheet yet today"]
  })
}

test "the day that it was retired and the day that it came back still need a sheet, each time"
    with test_tabs {
  play(() => {
    library = after_first_day()
    skip_days(2)
    retire_for(library, 8)
    tab = library.cora.open_tab("/rooms/{library.id}")
    expect tab.texts(css(".daily-hours strong, .gaps a")) == ["3 h", "Wed, Mar 3", "Tue, Mar 2"]
    tab.close()

    skip_days(1)
    retire_for(library, 3)
    expect days_missing(library) == [2, 3, 11, 12]
    expect library.cora.open_tab("/").texts(css(".daily-hours strong")) == ["3 h 45 min"]
  })
}

test "a sheet that's handed in afterward for a retired day counts like any other" {
  play(() => {
    library = after_first_day()
    retire_for(library, 10)
    id = library.hand_in(5, [("10:00", "13:00", 200)])
    expect library.cora.send(Server.board.today()).rooms[0].budget.daily_minutes() == 3 * 60
    return_as(library.cora, id)
    expect library.cora.send(Server.board.today()).rooms[0].budget.daily_minutes() == 3 * 60 + 30
    expect days_missing(library).is_empty()
  })
}

test "the house's clock says which days those were, even if it's put back between two retirements" {
  play(() => {
    library = after_first_day()
    retire_for(library, 4)

    // It's 09:00 on March 5 in UTC, and still March 4 in Honolulu.
    to_honolulu: Edit<Text?> = Edit.of(some("UTC"), some("Pacific/Honolulu"))
    _ = library.cora.send(Server.calendar.set_time_zone(to_honolulu))
    retire_for(library, 4)
    skip_days(1)
    expect days_missing(library) == [4, 5, 8]
  })
}

test "a retired room lists its missing days, which can't be handed in until it's brought back"
    with test_tabs {
  play(() => {
    library = library_on_march(5)
    library.cora.send(Server.rooms.set_retired(library.id, true))
    tab = library.ann.open_tab("/rooms/{library.id}")
    expect tab.texts(css(".gaps > *")) == ["Thu, Mar 4", "Wed, Mar 3", "Tue, Mar 2", "Mon, Mar 1"]
    expect tab.has_text(css("main"), "bring it back first") and tab.count(css(".gaps a")) == 0
    tab.close()

    skip_days(3)
    office = library.cora.open_tab("/rooms/{library.id}")
    listed = office.texts(css(".gaps > *"))
    expect listed == ["Fri, Mar 5", "Thu, Mar 4", "Wed, Mar 3", "Tue, Mar 2", "Mon, Mar 1"]
    office.click("Change")
    office.click("Bring this room back")
    expect office.texts(css(".gaps a")) == listed and library.hours() == "5:00"
    expect not office.has_text(css("main"), "bring it back first")
  })
}

test "a retired room's earlier years keep their missing days" with test_tabs {
  play(() => {
    library = library_on_march(1)
    skip_days(310)  // That's January 5, 2028.
    cora = signed_in("admin")
    cora.send(Server.rooms.set_retired(library.id, true))
    expect cora.open_tab("/rooms/{library.id}?year=2027")
        .texts(css(".gaps > *"))
        .map(it => Text(it["Mon, ".size..]))
      == List.filled_by(10, i => Text("Mar {10 - i}"))
  })
}

// `hand_in` is for this many days ago, and is skipped if the room is retired.
type Action = retire | bring_back | wait(Days) | hand_in(Days)
type Days = Int where 0 <= it <= 3
type Actions = List<Action> where it.size <= 6

// The model only notes each day of March on which the room was in use, however briefly.
test "a day is missing just if it has no sheet, and the room was in use for some of it" (
  early: Actions,
  late: Actions,
) {
  set_time_limit(3m)
  play(() => {
    library = after_first_day()
    var today = 1, is_retired = false, in_use = Set.of([1]), with_sheets = Set.of([1])
    (repairs, reopening): (List<Action>, List<Action>) =
      ([:retire, :wait(2)], [:bring_back, :wait(1)])
    for action in early + repairs + late + reopening {
      match action {
        :retire | :bring_back => {
          is_retired = action is :retire
          library.cora.send(Server.rooms.set_retired(library.id, is_retired))
        }
        :wait(days) => {
          if today + days > 20 { continue }
          skip_days(days)
          if not is_retired {
            for date in today..today + days { in_use.add(date) }
          }

          today += days
        }
        :hand_in(days_ago) => {
          if is_retired or days_ago >= today { continue }
          _ = library.hand_in(today - days_ago, [])
          with_sheets.add(today - days_ago)
        }
      }

      if not is_retired { in_use.add(today) }
      expect days_missing(library) == List
        .filled_by(today - 1, i => i + 1)
        .filter(date => in_use.has(date) and not with_sheets.has(date))
    }
  })
}
