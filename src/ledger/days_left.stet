// The days on which a room can still open, and whether it's resting.
import time { Date }
import ../../share/season { dates_in }
import ../audit
import ./logbook { Logbook }

// The open days from today on, apart from the rest days.
pub fn of(book: Logbook) -> List<Date> {
  claim are_all_of(result, book)

  left = dates_in(book.year).filter(date => {
    date >= book.today and book.season.opens(date) and not book.is_rest_day(date)
  })

  prove every date in dates_in(book.year) {
    left.has(date) == (date >= book.today and audit.is_day_left(book.db, book.id, book.year, date))
  }

  prove left.size == dates_in(book.year).count(date => left.has(date))
  left
}

// A room rests on a rest day, and when the season has only rest days left.
pub fn is_resting(book: Logbook, left: [Date]) -> Bool {
  book.is_rest_day(book.today)
    or (left.is_empty() and not book.season.open_days_from(book.today).is_empty())
}

pub spec fn are_all_of(dates: [Date], book: Logbook) -> Bool {
  dates.size == audit.open_days_left(book.db, book.id, book.year, book.today)
    and dates.has(book.today) == audit.is_day_left(book.db, book.id, book.year, book.today)
}
