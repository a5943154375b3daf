// The days of one year on which the house opens, and for how long.
import json { Json }
import time { Date, TimeOfDay }
import ./light { Minute }

pub type Weekday = monday | tuesday | wednesday | thursday | friday | saturday | sunday

// The house opens on `weekdays` from `first_day` through `last_day`. `exceptions` are for days such
// as a bank holiday or a private wedding, and may lie outside those dates.
pub data Season {
  first_day: Date,
  last_day: Date,
  weekdays: List<Weekday>,
  doors_open: TimeOfDay,
  doors_close: TimeOfDay,
  exceptions: List<Exception> = [],
}
  where first_day <= last_day, "The season can't end before it begins.",
    minute_of(doors_open) < minute_of(doors_close), "The doors have to open before they close.",
    1 <= weekdays.size <= 7, "Choose the days of the week on which the house opens."

pub data Exception { date: Date, is_open: Bool }

// Everyone sees all of a season, and a conservator sets all of it.
pub Season is Json

pub fn new_year(year: time.Year) -> Date { Date { year, month: 1, day: 1 } }
pub fn year_end(year: time.Year) -> Date { Date { year, month: 12, day: 31 } }

pub fn minute_of(clock: TimeOfDay) -> Minute { clock.hour * 60 + clock.minute }

// This stands in until the conservator has set the season. It spreads the light over the most days,
// so it can't give any of them too much.
pub fn Season.all_year(year: time.Year) -> Season {
  Season {
    first_day: new_year(year),
    last_day: year_end(year),
    weekdays: Weekday.all,
    doors_open: TimeOfDay { hour: 10, minute: 0, second: 0, ms: 0 },
    doors_close: TimeOfDay { hour: 17, minute: 0, second: 0, ms: 0 },
  }
}

pub fn Season.usually_opens(self, date: Date) -> Bool {
  @first_day <= date <= @last_day and @weekdays.has(Weekday.all[date.weekday() - 1])
}

pub fn Season.opens(self, date: Date) -> Bool {
  @exceptions.first_where(it => it.date == date)?.is_open else @usually_opens(date)
}

// The open days from `start` to the end of the season's year, counting `start` itself.
pub fn Season.open_days_from(self, start: Date) -> List<Date> {
  year = @first_day.year
  new_year(year).through(year_end(year)).filter(date => date >= start and @opens(date))
}

// Returns the exceptions as they'd be with this day switched between open and closed.
pub fn Season.exceptions_switching(self, date: Date) -> List<Exception> {
  var exceptions = @exceptions.filter(it => it.date != date)
  is_open = not @opens(date)
  if is_open != @usually_opens(date) { exceptions.push(Exception { date, is_open }) }
  exceptions
}

pub fn Season.visiting_minutes(self) -> Minute { minute_of(@doors_close) - minute_of(@doors_open) }
