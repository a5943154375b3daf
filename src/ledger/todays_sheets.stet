// What today's sheets have done to a room's budget, so that its hours can leave them out.
import ../../share/budget { TodaysSheets }
import ../../share/light
import ../audit
import ./held_light
import ./logbook { Logbook }
import ./set_aside

pub fn of(book: Logbook) -> TodaysSheets {
  proved require book.today.year == book.year
  claim audit.are_sheets_on(result, book.db, book.id, book.room, book.today)

  today = book.today
  (reported, booked) = (book.reported_on(today), book.booked_on(today))
  booked_light = light.dose(booked)
  prove booked_light == audit.booked_light_on(book.db, book.id, today)
  sheets = TodaysSheets {
    minutes_spent: light.beyond(reported + book.returned_on(today), booked).minutes,
    accepted: light.dose(book.accepted_on(today)),
    reported: light.dose(reported),
    minutes_returned: set_aside.minutes_on(book, today),
    released: booked_light - held_light.on(book, today),
  }

  prove sheets.minutes_spent == audit.minutes_spent_on(book.db, book.id, today)
  prove sheets.accepted == audit.light_on(book.db, book.id, today, :accepted)
  prove sheets.reported == audit.light_on(book.db, book.id, today, :reported)
  sheets
}
