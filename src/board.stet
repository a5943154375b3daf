// The first screen: how long each room's shutters may be open today.
import time { Date }
import server/backend { Now, User }
import ../share/budget { Budget }
import ../share/light
import ./audit
import ./ledger
import ./register { ShownSheet }
import ./room { Room, RoomDetails }
import ./state { State }
import ./timetable { DayBooking, Timetable }

// `minutes_today` is how long the shutters were open, or none if there's no sheet for today yet.
pub data RoomToday {
  key id: Text,
  details: RoomDetails,
  budget: Budget,
  minutes_today: Int?,
  measured_lux: Int?,
  is_resting: Bool,
  bookings: List<DayBooking>,
}

// `open_days` are those that are left, and `returned` are the user's own sheets.
pub data Board {
  today: Date,
  open_days: List<Date>,
  is_season_set: Bool,
  rooms: List<RoomToday>,
  returned: List<ShownSheet>,
}

export query today(user: User, db: State, now: Now) -> Board {
  claim succeeds and result.today == db.today(now)
  claim succeeds and every shown in result.rooms {
    audit.never_overspends(shown.budget, db, shown.id, result.today.year, result.today)
  }

  claim succeeds and every shown in result.rooms {
    db.rooms.row(shown.id) is some(room)
      and audit.is_budget_of(shown.budget, db, shown.id, room, result.today.year, result.today)
  }

  claim succeeds and every shown in result.rooms {
    shown.measured_lux == audit.average_lux(db, shown.id, result.today.year)
  }

  // It has just the rooms that are in use.
  claim succeeds and every id: Text {
    result.rooms.any(shown => shown.id == id) == (db.rooms.row(id)?.is_retired == false)
  }

  date = db.today(now)
  in_use = db.rooms.all().to_list().filter(((_, room)) => not room.is_retired)
  shown_rooms = in_use.map(((id, room)) => room_today(db, id, room, date))
  prove every (id, _) in in_use { shown_rooms.any(shown => shown.id == id) }
  prove every shown in shown_rooms { db.rooms.row(shown.id)?.is_retired == false }
  prove every id: Text {
    if db.rooms.row(id) is some(room) and not room.is_retired { in_use.has((id, room)) }
  }

  Board {
    today: date,
    open_days: db.season(date.year).open_days_from(date),
    is_season_set: db.seasons.has(date.year),
    rooms: shown_rooms,
    returned: db.sheets
      .all_with_key(it => it.returned_to, user.id)
      .map(row => register.shown(db, row.key(), row.value())),
  }
}

fn room_today(db: State, id: Str, room: Room, date: Date) -> RoomToday {
  claim result.id == id and audit.is_budget_of(result.budget, db, id, room, date.year, date)
  claim if db.rooms.row(id) == room {
    audit.never_overspends(result.budget, db, id, date.year, date)
  }

  claim result.measured_lux == audit.average_lux(db, id, date.year)
  claim (result.minutes_today is not none) == audit.has_sheet(db, id, date)
  claim if result.minutes_today is some(minutes) { minutes == audit.minutes_open_on(db, id, date) }

  year = ledger.of_room(db, id, room, date.year, date)
  proof audit.true_budgets_never_overspend(year.budget, db, id, room, date.year, date)
  so_far = year.days.last_where(day => day.date == date)
  RoomToday {
    id,
    details: room.details,
    budget: year.budget,
    minutes_today: so_far.map(day => light.minutes_open(day.reported)),
    measured_lux: year.unbooked.average_lux(),
    is_resting: year.is_resting,
    bookings: Timetable.of(db, id, date.year).bookings_on(date),
  }
}
