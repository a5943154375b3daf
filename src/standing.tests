// What a room's card and page say for each standing in site/src/standing.stet.
import calls { Edit }
import test_tabs { css }
import server/scenarios
import ./helpers { booking, filming, library_on_march, rest, return_as, skip_days }
import ./main { play }
import ./rooms

with scenarios, test_tabs

test "a resting room says so, and its card shows just today's bookings" {
  play(() => {
    library = library_on_march(1)
    last_day = each("2027-03-02", "2027-03-10")
    _ = library.make(rest("2027-03-02", last_day))
    _ = library.make(booking("Party", "2027-03-02", "2027-03-02", ("18:00", "20:00", 20)))
    _ = library.make(booking("Dusting", "2027-03-02", "2027-03-03", ("08:00", "09:00", 30)))
    library.cancel(library.make(filming("2027-03-02")))
    early = library.ann.open_tab("/")
    expect early.count(css(".bookings")) == 0
    early.close()
    skip_days(1)
    expect library.headline() == ["Resting", "the shutters stay closed to visitors"]
    page = library.ann.open_tab("/rooms/{library.id}")
    expect page.has_text(css(".working"), "After its rest it has 4 h 15 min a day.")
      == (last_day == "2027-03-02")
    tab = library.ann.open_tab("/")
    expect tab.texts(css(".bookings li > *")) == [
      "Dusting",
      "Today, 8:00 AM to 9:00 AM at 30 lux",
      "Party",
      "Today, 6:00 PM to 8:00 PM at 20 lux",
    ]
    expect tab.is_visible("No visitors today") and tab.count(css(".fanlight.lit")) == 0
  })
}

test "a room that can't afford the light that it holds says how much it's short" {
  play(() => {
    library = library_on_march(1)
    _ = library.hand_in(1, [("10:00", "12:00", 500)])
    id = library.make(filming("2027-03-20"))
    expect library.headline() == ["Keep shut", "not even 15 min a day at 100 lux"]
    _ = library.cora.send(Server.rooms.set_allowance(library.id, Edit.of(4_000, 3_500), "Faded"))
    expect library.headline() == ["Keep shut", "500 lux-hours short for its bookings"]
    _ = library.make(rest("2027-03-01", "2027-03-01"))
    expect library.headline() == ["Resting", "Keep shut: 500 lux-hours short for its bookings"]
    skip_days(10)
    expect library.headline() == ["Keep shut", "500 lux-hours short for its bookings"]
    library.change(id, filming("2027-03-20", until: "11:00"))
    expect library.headline() == ["Season over", "2,500 lux-hours left, with 1,000 lux-hours held"]
    _ = library.hand_in(2, [("10:00", "11:00", 2_600)])
    expect library.headline() == ["Keep shut", "100 lux-hours over the allowance"]
  })
}

test "an overspent room that's resting says both, with no warning and no explanation of its hours" {
  play(() => {
    library = library_on_march(1)
    _ = library.make(rest("2027-03-01", "2027-03-01"))
    library.hand_in_and_accept(1, [("10:00", "11:00", 4_100)])
    expect library.headline() == ["Resting", "Keep shut: 100 lux-hours over the allowance"]
    expect library.on_page(".working p") == ["This year's accepted readings average 4,100 lux."]
    expect library.on_page(".working .warning").is_empty()
  })
}

test "a room that holds no light isn't short, even if more is set aside than it has left" {
  play(() => {
    library = library_on_march(2)
    library.hand_in_and_accept(1, [("10:00", "11:00", 3_900)])
    return_as(library.cora, library.hand_in(1, [("11:00", "14:00", 100)]))
    expect library.headline() == ["Keep shut", "not even 15 min a day at 100 lux"]
    working = library.on_page(".working p")
    expect working[0].starts_with("That's the 100 lux-hours left, less what's set aside, ")
    expect working[1] == "300 lux-hours are set aside for returned sheets."
  })
}

test "a room that can afford the whole visiting day says so, and how much of it is left today" {
  play(() => {
    library = library_on_march(1)
    _ = library.cora.send(Server.rooms.set_allowance(library.id, Edit.of(4_000, 7_000), "Lined"))
    _ = library.hand_in(1, [("10:00", "12:00", 100)])
    expect library.headline() == ["7 h", "the whole visiting day, at 100 lux", "5 h left today"]
    working = library.on_page(".working p")
    expect working[0].starts_with("Leaving out today's sheets, that's the 7,000 lux-hours left")
    expect working[0].ends_with("with enough to open for as long as the house does.")
  })
}

test "the headline is red just if the room can't afford to open, and the window lit just if it may" {
  play(() => {
    library = library_on_march(1)
    (lux, is_resting, is_season_over, is_red, is_lit) = each(
      (100, false, false, false, true),
      (100, true, false, false, false),
      (100, false, true, false, false),
      (3_900, false, false, true, false),
      (3_900, true, false, false, false),
      (4_001, each(false, true), each(false, true), true, false),
    )
    _ = library.hand_in(1, [("10:00", "11:00", lux)])
    if is_resting { _ = library.make(rest("2027-03-01", "2027-03-01")) }
    if is_season_over { skip_days(10) }
    for address in ["/", "/rooms/{library.id}"] {
      tab = library.ann.open_tab(address)
      expect (tab.count(css(".daily-hours.shut")) == 1) == is_red
      expect (tab.count(css(".fanlight.lit")) == 1) == is_lit
    }
  })
}
