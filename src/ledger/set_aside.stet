// The minutes on returned sheets, for which light is set aside at the usual brightness.
import time { Date }
import ../../share/light
import ../../share/season { dates_in }
import ../audit
import ./logbook { Logbook }
import ./missing_days

// A missing day is left out, since it keeps a whole day's share.
pub fn minutes(book: Logbook, missing: [Date]) -> Int {
  proved require missing_days.are_all_of(missing, book)
  claim result == audit.minutes_returned(book.db, book.id, book.room, book.year, book.today)

  dates_in(book.year).sum(date => {
    is_counted = book.has_returned_sheet(date) and not missing.has(date)
    if is_counted { minutes_on(book, date) } else { 0 }
  })
}

// The minutes that a returned sheet covers, and no booking or sheet that counts.
pub fn minutes_on(book: Logbook, date: Date) -> Int {
  claim if date.year == book.year { result == audit.minutes_returned_on(book.db, book.id, date) }

  returned = book.returned_on(date)
  if returned.is_empty() { return 0 }
  light.beyond(returned, book.reported_on(date) + book.booked_on(date)).minutes
}
