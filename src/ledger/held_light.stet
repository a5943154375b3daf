// The light that's held for bookings, until a sheet covers their times.
import time { Date }
import ../../share/light { brightest, Spell }
import ../../share/schedule { Schedule }
import ../../share/season { dates_in }
import ../../share/units { Lux }
import ../audit
import ./logbook { Day, Logbook }

// `light` is in lux-minutes.
pub data HeldDay { date: Date, light: Int }

// The days that hold light, in order.
pub fn by_day(book: Logbook) -> List<HeldDay> {
  claim are_all_of(result, book)

  dates_in(book.year)
    .map(date => HeldDay { date, light: on(book, date) })
    .filter(day => day.light != 0)
}

pub fn on(book: Logbook, date: Date) -> Int {
  proved require date.year == book.year
  claim result == audit.held_on(book.db, book.id, book.room, date)

  booked = book.booked_on(date)
  if booked.is_empty() { return 0 }
  (reported, returned) = (book.reported_on(date), book.returned_on(date))
  usual_lux = book.room.details.usual_lux
  prove every minute: Int {
    held_at(minute, booked, reported, returned, usual_lux)
      == audit.held_at(book.db, book.id, book.room, date, minute)
  }

  light
    .walk(
      booked + reported + returned,
      minute => held_at(minute, booked, reported, returned, usual_lux),
    )
    .sum(spell => spell.lux_minutes())
}

// The brightness at which a minute is held, or 0 if it isn't.
fn held_at(
  minute: Int,
  booked: [Spell],
  reported: [Spell],
  returned: [Spell],
  usual_lux: Lux,
) -> Int {
  // Until a sheet covers it, no booked minute is allowed less than was booked, and booking one
  // can't free the light that a returned sheet had set aside.
  claim every spell in booked {
    if spell.covers(minute) and not reported.any(it => it.covers(minute)) {
      result >= spell.lux and (result >= usual_lux or not returned.any(it => it.covers(minute)))
    }
  }

  lux = brightest(booked, minute)
  if lux == 0 or brightest(reported, minute) > 0 { return 0 }
  if brightest(returned, minute) > 0 { max(lux, usual_lux) } else { lux }
}

// Whether a booking still holds light on a past day. `days` are those of its year that have a
// sheet.
pub fn awaits_sheet(schedule: Schedule, days: [Day], today: Date) -> Bool {
  spell = schedule.booking?.spell() else return false
  schedule.first_day.through(schedule.last_day).any(date => {
    if date >= today { return false }
    day = days.first_where(it => it.date == date) else return true
    light.beyond([spell], day.reported).minutes > 0
  })
}

pub spec fn are_all_of(days: [HeldDay], book: Logbook) -> Bool {
  days.sum(day => day.light) == audit.held_in_year(book.db, book.id, book.room, book.year)
}
