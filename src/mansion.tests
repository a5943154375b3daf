// A whole house partway through its season, for trying the screens with lifelike data.
import random
import test_tabs { css }
import time
import server/scenarios { TestClient }
import ../share/season { Season }
import ./helpers {
  accept_as, booking, clock, day, hand_in_as, joined, rest, return_as, save_season, signed_in,
  skip_days,
}
import ./main { play }
import ./plans
import ./room { RoomDetails }
import ./rooms

// Each has a name, its fabrics, its usual lux, its allowance, and the hours that it's usually open.
const furnished: [(Str, Str, Int, Int, Int)] = [
  ("State Bedroom", "Crimson silk damask bed hangings, 1720s", 50, 30_000, 3),
  ("Tapestry Room", "Four Mortlake tapestries of the seasons", 150, 90_000, 5),
  ("Long Gallery", "Axminster carpet and needlework chairs", 220, 300_000, 6),
  ("Chinese Dressing Room", "Painted silk wall panels", 80, 19_000, 4),
  ("Library", "Green velvet curtains and leather bindings", 180, 150_000, 5),
  ("Yellow Drawing Room", "Spitalfields silk upholstery", 120, 100_000, 4),
]

pub data Mansion {
  conservator: TestClient,
  guide: TestClient,
  room_ids: List<Text>,
  last_sheet: Text,
}

// Moves the clock on to `today`, and fills in the open days before it. The last day's sheets wait.
pub fn on(today: Str) -> Mansion {
  season = Season {
    first_day: day("2027-03-20"),
    last_day: day("2027-10-31"),
    weekdays: [:wednesday, :thursday, :friday, :saturday, :sunday],
    doors_open: clock("10:30"),
    doors_close: clock("17:00"),
  }

  var room_ids = List<Text>()
  first = signed_in("admin")
  save_season(first, season)
  for (name, fabrics, usual_lux, allowance, _) in furnished {
    room_ids.push(first.send(Server.rooms.add(RoomDetails { name, fabrics, usual_lux }, allowance)))
  }

  _ = (joined("Ann Okafor"), joined("Tom Whitlock"))
  skip_days(time.days_between(day("2027-03-01"), day(today)))

  (conservator, guides) = (signed_in("admin"), [signed_in("ann.okafor"), signed_in("tom.whitlock")])
  for (room, details) in [
    (3, rest(today, max(today, "2027-07-31"), title: "Resting the silk")),
    (2, booking("Photography for the new guidebook", today, today, ("08:00", "09:30", 300))),
    (3, booking("Wedding", "2027-03-20", "2027-03-20", ("18:00", "21:00", 60))),
    (1, booking("Winter cleaning", "2027-11-08", "2027-11-12", ("09:00", "15:00", 300))),
  ] {
    _ = conservator.send(Server.plans.make(room_ids[room], details))
  }

  dates = season.open_days_from(season.first_day).filter(date => date < day(today))
  var rng = random.new(7), last_sheet = ""
  for n, date in dates {
    for i, (_, _, usual_lux, _, hours) in furnished {
      if i == 4 and n % 19 == 3 { continue }
      lux = usual_lux * (55 + rng.below(90)) / 100
      closed: Text = "{10 + hours + rng.below(2)}:{rng.below(4) * 15 + 10}"
      readings = [("11:00", "12:30", lux), ("12:30", closed[..], lux * (9 + rng.below(9)) / 10)]
      last_sheet = hand_in_as(guides[(n + i) % 2], room_ids[i], "{date}", readings)
      if n < dates.size - 1 { accept_as(conservator, last_sheet) }
    }
  }

  last_day: Text = "{dates[dates.size - 1]}"
  _ = hand_in_as(
    guides[0],
    room_ids[1],
    last_day,
    [("14:00", "16:30", 420)],
    note: "Low sun straight onto Autumn. I took over from Tom at two.",
  )
  return_as(
    conservator,
    hand_in_as(guides[0], room_ids[0], last_day, [("11:00", "13:00", 4_500)]),
    reason: "Was the meter on the ×100 range?",
  )
  Mansion { conservator, guide: guides[0], room_ids, last_sheet }
}

test "every screen fits a phone and a tablet" with scenarios, test_tabs {
  set_time_limit(3m)
  play(() => {
    house = on("2027-03-25")
    tab = house.conservator.open_tab("/")
    details: [Text] = ["/rooms/{house.room_ids[3]}", "/sheets/{house.last_sheet}"]
    for address in ["/", "/hand-in", "/sheets", "/review", "/season", "/people"] + details {
      tab.visit(address)
      for width in [360, 800] {
        tab.resize(width, 800)
        expect not tab.overflows_horizontally(css("html"))
      }
    }
  })
}

test "no screen breaks when people press things at random" with scenarios, test_tabs {
  set_time_limit(3m)
  play(() => {
    house = on("2027-03-25")
    house.guide.open_tab("/hand-in?room={house.room_ids[1]}").run_random_steps(40)
    house.conservator.open_tab("/review").run_random_steps(40)
    house.conservator.open_tab("/rooms/{house.room_ids[3]}").run_random_steps(40)
  })
}
