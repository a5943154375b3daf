// The light that's set aside for the times on returned sheets.
import test_tabs { css }
import server/scenarios { TestClient }
import ./account { joined, signed_in }
import ./board { open_daily_until }
import ./main { play, skip_days }
import ./review { accept_as, return_as }
import ./rooms { add_room }
import ./sheets { hand_in_as }

with scenarios, test_tabs

data House { cora: TestClient, ann: TestClient, bo: TestClient, library: Text }

// The Library has 2,000 lux-hours at 100 lux, for March 1 to 5. That was 4 h a day on March 1.
fn on_march_2() -> House {
  cora = signed_in("admin")
  open_daily_until(cora, "2027-03-05")
  library = add_room(cora, "Library", 100, 2_000)
  house = House { cora, ann: joined("ann"), bo: joined("bo"), library }
  skip_days(1)
  house
}

fn House.accept_anns_morning(self) {
  accept_as(@cora, hand_in_as(@ann, @library, "2027-03-01", [("10:00", "12:00", 100)]))
}

fn House.return_bos(self, reading: (Str, Str, Int), date: Str = "2027-03-01") -> Text {
  id = hand_in_as(@bo, @library, date, [reading])
  return_as(@cora, id)
  id
}

// The daily hours, which the board and the room's page have to agree on.
fn House.hours(self) -> Text {
  tab = @ann.open_tab("/")
  on_board = tab.texts(css(".daily-hours strong"))
  tab.click("Library")
  expect tab.texts(css(".daily-hours strong")) == on_board
  tab.close()
  on_board[0]
}

test "returning one of a day's sheets doesn't give its light away again" {
  play(() => {
    house = on_march_2()
    house.accept_anns_morning()
    _ = house.return_bos(("12:00", "14:00", 1_000))
    expect house.hours() == "4 h"
  })
}
