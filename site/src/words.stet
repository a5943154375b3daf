// How figures are written.
import locale
import time { Date, TimeOfDay }
import ../../share/budget
import ../../share/light { Spell }
import ../../share/report { Status }

// As in "3 h 15 min".
pub fn duration(minutes: Int) -> Text {
  match (minutes / 60, minutes % 60) {
    (0, rest) => "{rest} min"
    (hours, 0) => "{hours} h"
    (hours, rest) => "{hours} h {rest} min"
  }
}

expect [0, 45, 120, 195].map(duration) == ["0 min", "45 min", "2 h", "3 h 15 min"]

pub fn lux_hours(amount: Int) -> Text { amount.with_noun("lux-hour", "lux-hours") }
pub fn light(lux_minutes: Int) -> Text { lux_hours(budget.in_lux_hours(lux_minutes)) }
pub fn lux(amount: Int) -> Text { "{amount.with_commas()} lux" }

pub fn clock(minute: Int) -> Text {
  locale.time(TimeOfDay.from_ms_since_midnight(minute * 60_000))
}

pub fn spell(shown: Spell) -> Text {
  "{clock(shown.from)} to {clock(shown.to)} at {lux(shown.lux)}"
}

// As in "Mon, Mar 1".
pub fn day(date: Date) -> Text {
  "{locale.date(date, :short_weekday)}, {locale.date(date, :month_and_day)}"
}

// As in "Mon, Mar 1, 2027". A sheet may be for last year, so its date is always written like this.
pub fn day_and_year(date: Date) -> Text {
  "{locale.date(date, :short_weekday)}, {locale.date(date)}"
}

pub table status(shown: Status) -> Str {
  :waiting   => "Waiting"
  :accepted  => "Accepted"
  :returned  => "Returned"
  :withdrawn => "Withdrawn"
}
