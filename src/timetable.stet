// A room's plans for one year, apart from those that have been cancelled. Whatever needs a day's
// bookings, or to know if it's a rest day, asks here.
import time { Date }
import ../share/light { Spell }
import ../share/schedule { Schedule }
import ./audit
import ./state { State }

data Entry { id: Text, title: Text, schedule: Schedule }

pub type Timetable { entries: List<Entry> }

pub fn Timetable.of(db: State, room_id: Str, year: time.Year) -> Timetable {
  claim result.is_of(db, room_id, year)

  saved = db.plans.all_with_key(it => it.room_year, (room_id, Int(year))).to_list()
  prove every (id, plan) in saved { db.plans.row(id) == plan }
  prove every (_, plan) in saved { plan.room_id == room_id and audit.all_plans(db).has(plan) }
  prove every plan in audit.all_plans(db) {
    if plan.room_id == room_id and plan.details.schedule.first_day.year == year {
      saved.any(((_, found)) => found == plan)
    }
  }

  entries = saved
    .filter(((_, plan)) => not plan.is_cancelled)
    .map(((id, plan)) => Entry { id, title: plan.details.title, schedule: plan.details.schedule })
  prove every entry in entries { audit.schedules(db, room_id).has(entry.schedule) }
  prove every schedule in audit.schedules(db, room_id) {
    if schedule.first_day.year == year { entries.any(it => it.schedule == schedule) }
  }

  prove every schedule in audit.schedules(db, room_id) {
    every date: Date {
      if schedule.covers(date) { schedule.first_day.year == date.year }
    }
  }

  Timetable { entries }
}

pub fn Timetable.is_rest_day(self, date: Date) -> Bool {
  @entries.any(it => it.schedule.booking is none and it.schedule.covers(date))
}

pub data DayBooking { key id: Text, title: Text, spell: Spell }

// Earliest first, and then oldest first.
pub fn Timetable.bookings_on(self, date: Date) -> List<DayBooking> {
  claim every spell: Spell { result.any(it => it.spell == spell) == @books(date, spell) }

  @entries
    .filter_map(it => {
      if not it.schedule.covers(date) { return none }
      DayBooking { id: it.id, title: it.title, spell: (try it.schedule.booking).spell() }
    })
    .sorted_by(it => it.spell.from)
}

// ## For the proofs

pub spec fn Timetable.books(self, date: Date, spell: Spell) -> Bool {
  any entry in @entries {
    entry.schedule.covers(date) and entry.schedule.booking?.spell() == spell
  }
}

// On each day of the year, the ones that cover it are just that day's plans.
pub spec fn Timetable.is_of(self, db: State, room_id: Str, year: time.Year) -> Bool {
  every date: Date {
    if date.year == year {
      every schedule: Schedule {
        (@entries.any(it => it.schedule == schedule) and schedule.covers(date))
          == audit.plans_on(db, room_id, date).has(schedule)
      }
    }
  }
}
