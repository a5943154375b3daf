// The days of one year on which the house opens, and for how long.
import json { Json }
import time { Date, TimeOfDay }
import ./light { Minute }

pub type Weekday = monday | tuesday | wednesday | thursday | friday | saturday | sunday

// The house opens on `weekdays` from `first_day` through `last_day`. `exceptions` are for days such
// as a bank holiday or a private wedding, and may lie outside those dates.
pub data Season {
  first_day: Date,
  last_day: Date,
  weekdays: List<Weekday>,
  doors_open: TimeOfDay,
  doors_close: TimeOfDay,
  exceptions: List<Exception> = [],
}
  where first_day <= last_day, "The season can't end before it begins.",
    minute_of(doors_open) < minute_of(doors_close), "The doors have to open before they close.",
    1 <= weekdays.size <= 7, "Choose the days of the week on which the house opens."

pub data Exception { date: Date, is_open: Bool }

// Everyone sees all of a season, and a conservator sets all of it.
pub Season is Json

pub fn new_year(year: time.Year) -> Date { Date { year, month: 1, day: 1 } }
pub fn year_end(year: time.Year) -> Date { Date { year, month: 12, day: 31 } }

// Every date of the year, once each and in order.
pub fn dates_in(year: time.Year) -> List<Date> {
  claim every date: Date { result.has(date) == (date.year == year) }
  claim are_in_order(result)

  new_year(year).through(year_end(year))
}

pub spec fn are_in_order(dates: [Date]) -> Bool {
  every i, earlier in dates {
    every j, later in dates {
      if i < j { earlier < later }
    }
  }
}

pub fn minute_of(clock: TimeOfDay) -> Minute { clock.hour * 60 + clock.minute }

// This stands in until the conservator has set the season. It spreads the light over the most days,
// so it can't give any of them too much.
pub fn Season.all_year(year: time.Year) -> Season {
  claim result.first_day.year == year
  claim every date: Date { result.opens(date) == (date.year == year) }

  Season {
    first_day: new_year(year),
    last_day: year_end(year),
    weekdays: Weekday.all,
    doors_open: TimeOfDay { hour: 10, minute: 0, second: 0, ms: 0 },
    doors_close: TimeOfDay { hour: 17, minute: 0, second: 0, ms: 0 },
  }
}

// As `Date.weekday` numbers it. The code goes by the order of the cases instead.
spec fn Weekday.number(self) -> Int {
  match self {
    :monday => 1
    :tuesday => 2
    :wednesday => 3
    :thursday => 4
    :friday => 5
    :saturday => 6
    :sunday => 7
  }
}

pub fn Season.usually_opens(self, date: Date) -> Bool {
  claim result
    == (@first_day <= date <= @last_day and @weekdays.any(it => it.number() == date.weekday()))

  @first_day <= date <= @last_day and @weekdays.has(Weekday.all[date.weekday() - 1])
}

pub fn Season.opens(self, date: Date) -> Bool {
  // An exception decides its own day, and no other.
  claim if @exceptions.any(it => it.date == date) {
    @exceptions.has(Exception { date, is_open: result })
  } else {
    result == @usually_opens(date)
  }

  @exceptions.first_where(it => it.date == date)?.is_open else @usually_opens(date)
}

// The open days from `start` to the end of the season's year, counting `start` itself.
pub fn Season.open_days_from(self, start: Date) -> List<Date> {
  claim every date: Date {
    result.has(date) == (date.year == @first_day.year and date >= start and @opens(date))
  }

  claim are_in_order(result)
  claim result.size == dates_in(@first_day.year).count(date => date >= start and @opens(date))

  dates_in(@first_day.year).filter(date => date >= start and @opens(date))
}

// Returns the exceptions as they'd be with this day switched between open and closed.
pub fn Season.exceptions_switching(self, date: Date) -> List<Exception> {
  claim every day: Date {
    Season { ..self, exceptions: result }.opens(day) == (@opens(day) != (day == date))
  }

  var exceptions = @exceptions.filter(it => it.date != date)
  is_open = not @opens(date)
  if is_open != @usually_opens(date) { exceptions.push(Exception { date, is_open }) }
  exceptions
}

pub fn Season.visiting_minutes(self) -> Minute {
  claim result
    == (@doors_close.hour - @doors_open.hour) * 60 + @doors_close.minute - @doors_open.minute

  minute_of(@doors_close) - minute_of(@doors_open)
}
