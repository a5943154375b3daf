// The light that's set aside for the times on returned sheets.
import calls { Edit }
import test_tabs { css }
import server/scenarios { TestClient }
import ./helpers {
  accept_as, add_room, hand_in_as, joined, Library, open_daily_until, report_of, return_as,
  signed_in, skip_days, withdraw_as,
}
import ./main { play }
import ./sheets

with scenarios, test_tabs

data House { cora: TestClient, ann: TestClient, bo: TestClient, library: Text }

// The Library has 2,000 lux-hours at 100 lux, for March 1 to 5. That was 4 h a day on March 1.
fn on_march_2() -> House {
  cora = signed_in("admin")
  open_daily_until(cora, "2027-03-05")
  library = add_room(cora, "Library", 100, 2_000)
  house = House { cora, ann: joined("ann"), bo: joined("bo"), library }
  skip_days(1)
  house
}

fn House.accept_anns_morning(self) {
  accept_as(@cora, hand_in_as(@ann, @library, "2027-03-01", [("10:00", "12:00", 100)]))
}

fn House.return_bos(self, reading: (Str, Str, Int), date: Str = "2027-03-01") -> Text {
  id = hand_in_as(@bo, @library, date, [reading])
  return_as(@cora, id)
  id
}

// The daily hours, which the board and the room's page have to agree on.
fn House.hours(self) -> Text {
  tab = @ann.open_tab("/")
  on_board = tab.texts(css(".daily-hours strong"))
  tab.click("Library")
  expect tab.texts(css(".daily-hours strong")) == on_board
  tab.close()
  on_board[0]
}

// What the room's page says is set aside.
fn House.set_aside(self) -> Text {
  tab = @ann.open_tab("/rooms/{@library}")
  said = tab.texts(css(".set-aside")).join(" ")
  tab.close()
  said
}

test "returning one of a day's sheets doesn't give its light away again" {
  play(() => {
    house = on_march_2()
    house.accept_anns_morning()
    _ = house.return_bos(("12:00", "14:00", 1_000))
    expect house.hours() == "4 h"
    expect house.set_aside() == "200 lux-hours are set aside for returned sheets."

    tab = house.ann.open_tab("/rooms/{house.library}")
    expect tab.texts(css(".stats dd:first-of-type")) == ["2,000", "200", "0", "1,800"]
    expect tab.has_text(
      css(".working"),
      "1,800 lux-hours left, less what's set aside, shared over 4 open days",
    )
    expect tab.count(css("rect.spell")) == 1
  })
}

test "nothing is set aside for a returned sheet once it's corrected or withdrawn" {
  play(() => {
    house = on_march_2()
    house.accept_anns_morning()
    id = house.return_bos(("12:00", "14:00", 1_000))
    if each(true, false) {
      (was, now) = (
        report_of(house.library, "2027-03-01", [("12:00", "14:00", 1_000)]),
        report_of(house.library, "2027-03-01", [("12:00", "14:00", 50)]),
      )
      _ = house.bo.send(Server.sheets.correct(id, Edit.of(was, now), ""))
      expect house.hours() == "4 h 15 min"
    } else {
      withdraw_as(house.bo, id)
      expect house.hours() == "4 h 30 min"
    }

    expect house.set_aside() == ""
  })
}

test "a minute is set aside once, and only while no sheet that counts covers it" {
  play(() => {
    house = on_march_2()
    house.accept_anns_morning()
    _ = house.return_bos(("11:00", "14:00", 1_000))
    _ = house.return_bos(("13:00", "15:00", 20))
    expect house.set_aside().starts_with("300 lux-hours ") and house.hours() == "3 h 45 min"
    _ = hand_in_as(house.cora, house.library, "2027-03-01", [("12:00", "15:00", 50)])
    expect house.set_aside() == "" and house.hours() == "4 h"
  })
}

test "a day whose only sheet is returned is missing, and keeps just its share" {
  play(() => {
    house = on_march_2()
    _ = house.return_bos(("12:00", "14:00", 1_000))
    expect house.set_aside() == "" and house.hours() == "4 h"
    expect house.ann.open_tab("/rooms/{house.library}").texts(css(".gaps a")) == ["Mon, Mar 1"]
  })
}

test "today's returned sheet is set aside too, rounded up, but leaves the hours as they were" {
  play(() => {
    house = on_march_2()
    house.accept_anns_morning()
    _ = house.return_bos(("10:00", "10:02", 1_000), date: "2027-03-02")
    expect house.set_aside().starts_with("4 lux-hours ") and house.hours() == "4 h 30 min"
    expect house.ann.open_tab("/").is_visible("No sheet yet today")
  })
}

test "a returned sheet is set aside before the season is set" {
  play(() => {
    library = add_room(signed_in("admin"), "Library", 100, 1_800)
    skip_days(302)  // That's December 28.
    house = House { cora: signed_in("admin"), ann: joined("ann"), bo: joined("bo"), library }
    _ = house.return_bos(("10:00", "12:00", 900), date: "2027-12-27")
    expect house.set_aside().starts_with("200 lux-hours ") and house.hours() == "4 h"
  })
}
