// The past open days that still need a sheet, and so may hide light that nobody has reported.
import time { Date }
import ../../share/season { dates_in }
import ../audit
import ./logbook { Logbook }

pub fn of(book: Logbook) -> List<Date> {
  claim are_all_of(result, book)

  // A retirement only excuses its days once it has ended. Ending one that's still going on, in a
  // copy of the room, gives the same list now as the room will have when it's brought back.
  in_use = book.room.brought_back(book.today)
  start = start_of(book)
  missing = dates_in(book.year).filter(date => {
    // Until the season has been set, nobody knows on which days a sheet was due.
    book.is_season_set
      and start <= date < book.today
      and book.season.opens(date)
      and book.day(date) is none
      and not in_use.was_retired_all_day(date)
      and not book.is_rest_day(date)
  })

  prove missing.size == dates_in(book.year).count(date => missing.has(date))
  proof count_same(
    dates_in(book.year),
    date => missing.has(date),
    date => audit.is_missing(book.db, book.id, book.room, date, book.today),
  )
  missing
}

// The day that the room was added, or that of its first sheet of the year if that's earlier.
fn start_of(book: Logbook) -> Date {
  claim every date in dates_in(book.year) {
    (result <= date) == audit.has_begun(book.db, book.id, book.room, date)
  }

  added_on = book.room.added_on()
  min(added_on, book.first_sheet_on() else added_on)
}

pub spec fn are_all_of(dates: [Date], book: Logbook) -> Bool {
  dates.size == audit.days_missing(book.db, book.id, book.room, book.year, book.today)
    and every date: Date {
      dates.has(date)
        == (date.year == book.year
          and audit.is_missing(book.db, book.id, book.room, date, book.today))
    }
}
