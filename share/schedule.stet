// When a plan applies, and the light that it books.
import time { Date }
import ./report { Reading }

// `booking` has the daily times and the expected brightness. A plan that has none is a rest.
pub data Schedule { first_day: Date, last_day: Date, booking: Reading? }
  where first_day <= last_day, "The last day can't be before the first.",
    first_day.year == last_day.year, "A plan has to begin and end in the same year."

pub fn Schedule.year(self) -> time.Year { @first_day.year }

pub fn Schedule.covers(self, date: Date) -> Bool { @first_day <= date <= @last_day }

// Its booking, or nothing for a rest.
pub fn Schedule.readings(self) -> List<Reading> {
  claim every reading: Reading { result.has(reading) == (@booking == reading) }

  if @booking is some(booking) { [booking] } else { [] }
}
