// The flags that put a waiting sheet under "Worth a closer look", and keep it out of "Accept all".
import calls { Edit }
import test_tabs { css }
import server/scenarios { wait }
import ./calendar
import ./helpers {
  accept_as, add_room, booking, hand_in_as, joined, library_on_march, rest, return_as, signed_in,
  skip_days, TestRoom,
}
import ./main { play }

with scenarios, test_tabs

test "the pile says what each sheet adds, and Accept all leaves those that are unusual" {
  play(() => {
    (cora, ann) = (signed_in("admin"), joined("ann"))
    library = add_room(cora, "Library", 200, 150_000)
    accept_as(cora, hand_in_as(joined("bo"), library, "2027-03-01", [("10:00", "13:00", 100)]))
    _ = hand_in_as(ann, library, "2027-03-01", [("12:00", "14:00", 300)])
    _ = hand_in_as(ann, library, "2027-03-01", [("14:00", "15:00", 400)])
    _ = hand_in_as(ann, library, "2027-02-27", [("10:00", "11:00", 401)], note: "Snow outside")
    _ = hand_in_as(ann, library, "2027-02-26", [("10:00", "10:30", 100)])

    tab = cora.open_tab("/review")
    expect tab.texts(css("nav .badge")) == ["4"]
    expect tab.texts(css("#flagged .badge"))
      == ["Over twice the usual brightness", "Has a note", "Overlaps another sheet"]
    expect tab.texts(css("#flagged .adds")) == ["Adds 401 lux-hours", "Adds 500 lux-hours"]
    expect tab.texts(css("#routine .adds")) == ["Adds 50 lux-hours", "Adds 400 lux-hours"]
    expect tab.texts(css(".remark")) == ["Snow outside"]

    tab.click("Accept all 2")
    tab.click("Accept ann's sheet for Library, Sat, Feb 27, 2027")
    expect tab.is_visible("1 sheet is waiting.")
      and tab.texts(css(".adds")) == ["Adds 500 lux-hours"]
  })
}

test "light in a room that's over its allowance is flagged, and a closed day there isn't" {
  play(() => {
    (cora, ann) = (signed_in("admin"), joined("ann"))
    library = add_room(cora, "Library", 200, 150_000)
    _ = hand_in_as(ann, library, "2027-03-01", [("10:00", "12:00", 80)])
    closet = add_room(cora, "Closet", 200, 199)
    _ = hand_in_as(ann, closet, "2027-02-27", [("10:00", "11:00", 200)])
    _ = hand_in_as(ann, closet, "2027-02-28", [])
    tab = cora.open_tab("/review")
    expect tab.texts(css("#flagged .badge")) == ["Room is over its allowance"]
    expect tab.texts(css("#routine h3")) == ["Closet", "Library"]
  })
}

test "Accept all leaves a sheet that lets in light on a rest day, outside the booked times" {
  play(() => {
    library = library_on_march(6)
    _ = library.make(rest("2027-03-02", "2027-03-04"))
    library.cancel(library.make(rest("2027-03-05", "2027-03-05")))
    _ = library.make(booking("Dusting", "2027-03-04", "2027-03-04", ("09:00", "10:00", 10)))
    _ = library.make(booking("Stills", "2027-03-04", "2027-03-04", ("10:00", "11:00", 10)))
    library.cancel(library.make(booking("Tea", "2027-03-03", "2027-03-03", ("10:00", "11:00", 10))))
    _ = library.hand_in(2, [])
    _ = hand_in_as(library.ann, add_room(library.cora, "Hall", 100, 900), "2027-03-03", [
      ("10:00", "11:00", 100),
    ])
    for (date, opened, closed) in [
      ("03", "10:00", "11:00"), ("04", "09:00", "10:30"), ("04", "10:30", "11:01"),
      ("05", "10:00", "11:00"),
    ] {
      _ = hand_in_as(library.ann, library.id, "2027-03-{date}", [(opened, closed, 100)])
    }

    tab = library.cora.open_tab("/review")
    expect tab.texts(css("#flagged .badge")) == ["Room was resting", "Room was resting"]
    tab.click("Accept all 4")
    expect tab.texts(css(".spells li"))
      == ["10:00 AM to 11:00 AM at 100 lux", "10:30 AM to 11:01 AM at 100 lux"]
  })
}

// ## For an earlier year

test "Accept all leaves a sheet for last year, which can be accepted on its own" {
  play(() => {
    (cora, ann) = (signed_in("admin"), joined("ann"))
    library = add_room(cora, "Library", 100, 400_000)
    for date in ["2026-03-01", "2027-02-27", "2027-02-28"] {
      _ = hand_in_as(ann, library, date, [("10:00", "12:00", 100)])
    }

    tab = cora.open_tab("/review")
    expect tab.texts(css("#flagged .badge")) == ["For an earlier year"]
    tab.click("Accept all 2")
    expect tab.is_visible("1 sheet is waiting.") and tab.has_text(css("#flagged"), "Mar 1, 2026")
    tab.click("Accept ann's sheet for Library, Sun, Mar 1, 2026")
    expect tab.is_visible("0 sheets are waiting.")
  })
}

test "a sheet is flagged once the house's clock is past its year, however little or long ago" {
  play(() => {
    cora = signed_in("admin")
    library = add_room(cora, "Library", 100, 400_000)
    readings: List<(Str, Str, Int)> = if each(false, true) { [("10:00", "12:00", 100)] } else { [] }
    for date in ["2026-12-31", "2027-01-01"] { _ = hand_in_as(cora, library, date, readings) }

    // It's 09:00 on December 31 in UTC, 23:00 at Kiritimati, and a day earlier in Honolulu.
    skip_days(305)
    _ = hand_in_as(signed_in("admin"), library, "2027-12-31", readings)
    (zone, hours, flagged): (Text, Int, Int) = each(
      ("UTC", 14, 1),
      ("UTC", 15, 3),
      ("Pacific/Kiritimati", 1, 3),
      ("Pacific/Honolulu", 24, 1),
    )

    change: Edit<Text?> = Edit.of(some("UTC"), some(zone))
    _ = signed_in("admin").send(Server.calendar.set_time_zone(change))
    wait(1h * hours)
    tab = signed_in("admin").open_tab("/review")
    expect tab.texts(css("#flagged .badge")) == List.filled(flagged, Text("For an earlier year"))
    expect tab.has_text(css("#flagged"), "Dec 31, 2026")
    expect tab.count(css("#routine .card")) == 3 - flagged
  })
}

// ## Dimmer than booked

// It's March 2. Also returns the id of yesterday's booking.
fn after_filming() -> (TestRoom, Text) {
  library = library_on_march(2)
  (library, library.make(booking("Filming", "2027-03-01", "2027-03-01", ("11:00", "13:00", 1_000))))
}

test "a sheet that's far dimmer than was booked is flagged, and Accept all leaves it" {
  play(() => {
    (library, _) = after_filming()
    id = library.hand_in(1, [("10:00", "13:00", 100)])
    hall = add_room(library.cora, "Hall", 100, 4_000)
    for date in ["2027-03-01", "2027-03-02"] {
      _ = hand_in_as(library.ann, hall, date, [("10:00", "13:00", 100)])
    }

    expect library.hours() == "4:00"
    tab = library.cora.open_tab("/review")
    expect tab.texts(css("#flagged .badge")) == ["Dimmer than booked"]
    expect tab.texts(css("#flagged .booked li"))
      == ["Filming, booked for 11:00 AM to 1:00 PM at 1,000 lux"]
    tab.click("Accept all 2")
    expect tab.is_visible("1 sheet is waiting.") and tab.texts(css("#flagged h3")) == ["Library"]

    return_as(library.cora, id)
    expect library.ledger().budget.held == 2_000 * 60 and library.hours() == "2:00"
  })
}

test "that takes a booked minute at which its brightest reading is under half the booking's" {
  play(() => {
    (library, _) = after_filming()
    (readings, is_dimmer): (List<(Str, Str, Int)>, Bool) = each(
      ([("11:00", "13:00", 499)], true),
      ([("10:00", "11:01", 100)], true),
      ([("11:00", "13:00", 500)], false),
      ([("10:00", "11:00", 100)], false),
      ([], false),
      ([("11:00", "13:00", 100), ("11:00", "13:00", 1_000)], false),
    )

    _ = library.hand_in(1, readings)
    expect library.cora.open_tab("/review").is_visible("Dimmer than booked") == is_dimmer
  })
}

test "a cancelled booking flags nothing" {
  play(() => {
    (library, filming) = after_filming()
    _ = library.hand_in(1, [("10:00", "13:00", 100)])
    library.cancel(filming)
    tab = library.cora.open_tab("/review")
    expect tab.texts(css("#routine h3")) == ["Library"] and tab.count(css(".booked")) == 0
  })
}

test "a card gives just the brighter bookings, earliest first, beside its other flags" {
  play(() => {
    library = library_on_march(2)
    _ = library.make(rest("2027-03-01", "2027-03-01"))
    for (title, reading) in [
      ("Stills", ("12:00", "13:00", 300)),
      ("Filming", ("10:00", "11:00", 1_000)),
      ("Dusting", ("11:00", "12:00", 200)),
    ] {
      _ = library.make(booking(title, "2027-03-01", "2027-03-01", reading))
    }

    _ = library.hand_in(1, [("10:00", "13:01", 100)])
    tab = library.cora.open_tab("/review")
    expect tab.texts(css("#flagged .badge")) == ["Dimmer than booked", "Room was resting"]
    expect tab.texts(css(".booked strong")) == ["Filming", "Stills"]
    expect tab.texts(css(".adds")) == ["Adds 302 lux-hours"]
  })
}

// These choose from the lists below, which are short so that times often overlap or just meet, and
// readings are often just either side of half a booking.
type Pick = Int where 0 <= it <= 3
const spans: [(Int, Int)] = [(540, 780), (600, 661), (660, 720), (720, 1_440)]
const levels: [Int] = [50, 100, 101, 200]

data Light { times: Pick, lux: Pick }
type Lights = List<Light> where it.size <= 3
type Fate = stands | cancelled | on_another_day | in_another_room
type Bookings = List<(Light, Fate)> where it.size <= 4

fn Light.lux_at(self, minute: Int) -> Int {
  if spans[@times].0 <= minute < spans[@times].1 { levels[@lux] } else { 0 }
}

fn Light.reading(self) -> (Text, Text, Int) {
  (clock_at(spans[@times].0), clock_at(spans[@times].1), levels[@lux])
}

fn clock_at(minute: Int) -> Text {
  "{(minute / 60 % 24).zero_pad(2)}:{(minute % 60).zero_pad(2)}"
}

fn frees_over_half(sheet: [Light], booked: Light) -> Bool {
  List.filled_by(1_440, minute => minute).any(minute => {
    lux = sheet.map(it => it.lux_at(minute)).max() else 0
    lux > 0 and booked.lux_at(minute) - lux > lux
  })
}

// Each sheet is for a day of its own, so that nothing else can flag it.
test "Review flags just the sheets that free over half of a booked minute's light, and says whose" (
  first: Light,
  others: Bookings,
  sheets: (Lights, Lights, Lights),
) {
  set_time_limit(3m)
  play(() => {
    hall = library_on_march(3).add_another("Hall", 100_000)
    attic = hall.add_another("Attic", 100_000)
    var standing = List<(Text, Light)>()
    for n, (light, fate) in [(first, Fate.stands)] + others {
      (title, month): (Text, Text) =
        ("Booking {n}", if fate is :on_another_day { "04" } else { "03" })
      (opened, closed, lux) = light.reading()
      details = booking(title, "2027-{month}-01", "2027-{month}-03", (opened, closed, lux))
      id = (if fate is :in_another_room { attic } else { hall }).make(details)
      if fate is :cancelled { hall.cancel(id) }
      if fate is :stands { standing.push((title, light)) }
    }

    var freed = List<(Text, List<Text>)>()
    for n, sheet in [sheets.0, sheets.1, sheets.2] {
      readings = sheet.map(it => it.reading())
      id = hall.hand_in(n + 1, readings.map(it => (it.0[..], it.1[..], it.2)))
      freed.push((id, standing.filter(it => frees_over_half(sheet, it.1)).map(it => it.0)))
    }

    tab = hall.cora.open_tab("/review")
    for (id, titles) in freed {
      card: Text = ".card:has([href='/sheets/{id}'])"
      expect tab.count(css("#routine {card}")) == if titles.is_empty() { 1 } else { 0 }
      expect tab.texts(css("{card} .booked strong")).sorted() == titles
    }
  })
}
