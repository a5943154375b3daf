// Which days a room owes a sheet for, once it has been retired and brought back.
import test_tabs { css }
import server/scenarios { TestClient }
import ./account { signed_in }
import ./board { open_daily_until }
import ./main { play, skip_days }
import ./review { accept_as }
import ./rooms { add_room }
import ./sheets { hand_in_as }

with scenarios

// It's March 1. The Library has 3,800 lux-hours left at 100 lux, for every day until March 20.
fn library_in_use() -> (TestClient, Text) {
  cora = signed_in("admin")
  open_daily_until(cora, "2027-03-20")
  library = add_room(cora, "Library", 100, 4_000)
  accept_as(cora, hand_in_as(cora, library, "2027-03-01", [("10:00", "12:00", 100)]))
  (cora, library)
}

fn retire_for(conservator: TestClient, id: Str, days: Int) {
  conservator.send(Server.rooms.set_retired(id, true))
  skip_days(days)
  conservator.send(Server.rooms.set_retired(id, false))
}

test "a room that's brought back owes no sheets for the days that it was retired" with test_tabs {
  play(() => {
    (cora, library) = library_in_use()
    retire_for(cora, library, 10)
    tab = cora.open_tab("/")
    expect tab.texts(css(".daily-hours strong, .news")) == ["3 h 45 min", "No sheet yet today"]
  })
}
