// What a room's average reading goes by. The hours already allow for a booking, so its minutes are
// left out.
import time { Date }
import ../../share/light { Exposure }
import ../../share/season { dates_in }
import ../audit
import ./logbook { Logbook }

// The year's accepted minutes that no booking covers.
pub fn unbooked(book: Logbook) -> Exposure {
  claim result.average_lux() == audit.average_lux(book.db, book.id, book.year)

  by_day = dates_in(book.year).map(date => unbooked_on(book, date))
  Exposure { minutes: by_day.sum(it => it.minutes), lux_minutes: by_day.sum(it => it.lux_minutes) }
}

fn unbooked_on(book: Logbook, date: Date) -> Exposure {
  claim if date.year == book.year {
    result.minutes == audit.unbooked_minutes_on(book.db, book.id, date)
      and result.lux_minutes == audit.unbooked_light_on(book.db, book.id, date)
  }

  accepted = book.accepted_on(date)
  if accepted.is_empty() { return Exposure { minutes: 0, lux_minutes: 0 } }
  light.beyond(accepted, book.booked_on(date))
}
