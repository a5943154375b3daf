// Sheets that are much dimmer than a booking whose held light they free.
import test_tabs { css }
import server/scenarios
import ./main { play, skip_days }
import ./plans { booking, Library, library_on_march }
import ./review { return_as }
import ./rooms { add_room }
import ./sheets { hand_in_as }

with scenarios, test_tabs

// It's March 2. Also returns the id of yesterday's booking.
fn after_filming() -> (Library, Text) {
  library = library_on_march(2)
  (library, library.make(booking("Filming", "2027-03-01", "2027-03-01", ("11:00", "13:00", 1_000))))
}

fn hand_in(library: Library, readings: [(Str, Str, Int)]) -> Text {
  hand_in_as(library.ann, library.id, "2027-03-01", readings)
}

test "a sheet that's far dimmer than was booked is flagged, and Accept all leaves it" {
  play(() => {
    (library, _) = after_filming()
    id = hand_in(library, [("10:00", "13:00", 100)])
    hall = add_room(library.cora, "Hall", 100, 4_000)
    for date in ["2027-03-01", "2027-03-02"] {
      _ = hand_in_as(library.ann, hall, date, [("10:00", "13:00", 100)])
    }

    expect library.hours() == "4:00"
    tab = library.cora.open_tab("/review")
    expect tab.texts(css("#flagged .badge")) == ["Dimmer than booked"]
    expect tab.texts(css("#flagged .booked li"))
      == ["Filming, booked for 11:00 AM to 1:00 PM at 1,000 lux"]
    tab.click("Accept all 2")
    expect tab.is_visible("1 sheet is waiting.") and tab.texts(css("#flagged h3")) == ["Library"]

    return_as(library.cora, id)
    expect library.ledger().budget.held == 2_000 * 60 and library.hours() == "2:00"
  })
}

test "that takes a booked minute at which its brightest reading is under half the booking's" {
  play(() => {
    (library, _) = after_filming()
    (readings, is_dimmer): (List<(Str, Str, Int)>, Bool) = each(
      ([("11:00", "13:00", 499)], true),
      ([("10:00", "11:01", 100)], true),
      ([("11:00", "13:00", 500)], false),
      ([("10:00", "11:00", 100)], false),
      ([], false),
      ([("11:00", "13:00", 100), ("11:00", "13:00", 1_000)], false),
    )

    _ = hand_in(library, readings)
    expect library.cora.open_tab("/review").is_visible("Dimmer than booked") == is_dimmer
  })
}

test "a cancelled booking flags nothing" {
  play(() => {
    (library, filming) = after_filming()
    _ = hand_in(library, [("10:00", "13:00", 100)])
    library.cancel(filming)
    tab = library.cora.open_tab("/review")
    expect tab.texts(css("#routine h3")) == ["Library"] and tab.count(css(".booked")) == 0
  })
}
