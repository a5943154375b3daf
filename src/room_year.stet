// Everything that a room's screen shows about one year.
import time { Date }
import server/backend { Now, User }
import ./access
import ./account
import ./audit
import ./ledger { Ledger }
import ./plans { ShownPlan }
import ./rooms { ListedRoom }
import ./state { State }

pub data ShownAllowance { lux_hours: Int, set_on: Date, name: Text, reason: Text }

// `open_days` are all of that year's, and `allowances` are newest first. This year's `plans` are
// followed by next year's. `leaves_out_bookings` says that some accepted minutes are booked, and so
// aren't part of `measured_lux`.
pub data RoomYear {
  room: ListedRoom,
  year: time.Year,
  years: List<Int>,
  today: Date,
  ledger: Ledger,
  measured_lux: Int?,
  leaves_out_bookings: Bool,
  open_days: List<Date>,
  allowances: List<ShownAllowance>,
  plans: List<ShownPlan>,
}

export query get(_: User, db: State, now: Now, id: Text, asked: time.Year?) -> RoomYear {
  claim succeeds == (db.rooms.row(id) is not none)
  claim if succeeds {
    result.today == db.today(now)
      and result.year == min(asked else result.today.year, result.today.year)
  }

  claim if succeeds {
    audit.never_overspends(result.ledger.budget, db, id, result.year, result.today)
  }

  claim if succeeds and db.rooms.row(id) is some(room) {
    audit.is_budget_of(result.ledger.budget, db, id, room, result.year, result.today)
  }

  claim if succeeds {
    result.measured_lux == audit.average_lux(db, id, result.year)
  }

  // The allowance that the conservator's form offers is the one that the hours come from.
  claim if succeeds and result.year == result.today.year {
    result.room.allowance == result.ledger.budget.allowance
  }

  (saved, today) = (access.room(db, id), db.today(now))
  year = min(asked else today.year, today.year)
  earliest = db.sheets.all_by(it => it.room_day).under(id).limit(1).values()
  first_year = min(saved.added_on().year, earliest.first()?.report.date.year else today.year)
  var years = List<Int>()
  for past in first_year..=today.year { years.push(past) }
  summed = ledger.of_room(db, id, saved, year, today)
  proof audit.true_budgets_never_overspend(summed.budget, db, id, saved, year, today)
  var listed_plans = plans.listed(db, id, year, summed.days, today)
  if year == today.year {
    listed_plans.append(plans.listed(db, id, year + 1, [], today))
  }

  RoomYear {
    room: rooms.listed(id, saved, today.year),
    year,
    years,
    today,
    measured_lux: summed.unbooked.average_lux(),
    leaves_out_bookings: summed.unbooked.lux_minutes < summed.budget.accepted,
    ledger: summed,
    open_days: db.season(year).open_days_from(Date { year, month: 1, day: 1 }),
    allowances: saved.allowances.reversed().map(it => ShownAllowance {
      lux_hours: it.lux_hours,
      set_on: it.set_on,
      name: account.name_of(db, it.set_by),
      reason: it.reason,
    }),
    plans: listed_plans,
  }
}
