// Twelve small months, with the open days filled in.
import locale
import time { Date, YearMonth }
import ../../share/season { Season }

pub view YearCalendar(season: Season, today: Date, is_editable: Bool = false, on.press: Date) {
  live year = season.first_day.year
  live open_days = season.open_days_from(Date { year: @year, month: 1, day: 1 })

  <div class="stack">
    <p class="summary">
      <strong>{@open_days.size.with_noun("open day", "open days")}</strong>
      ", from {locale.time(season.doors_open)} to {locale.time(season.doors_close)}"
    </p>
    <div class="months">
      for month in 1..=12 {
        <Month month={YearMonth { year: @year, month }}>
          view day(date) {
            <button
              type="button"
              class="plain day"
              class.today={date == today}
              aria-label={locale.date(date, :month_and_day)}
              aria-pressed={season.opens(date)}
              disabled={not is_editable}
              on.click={on.press(date)}
            >
              "{date.day}"
            </button>
          }
        </Month>
      }
    </div>
  </div>
}

view Month(month: YearMonth, day: view(Date)) {
  <div class="month">
    <h3>{locale.month_name(month.month)}</h3>
    for weekday in 1..=7 {
      <small aria-hidden="true">{locale.weekday_name(weekday, short: true).first_bytes(2)}</small>
    }
    for _ in 1..month.first_day().weekday() { <span></span> }
    for date in month.first_day().through(month.last_day()) key date.day { day(date) }
  </div>
}
