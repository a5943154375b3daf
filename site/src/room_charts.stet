// A room's two charts, and the same light month by month.
import fields
import locale
import time { Date }
import extra/data_table
import ../../share/budget { in_lux_hours }
import ../../share/light
import ../../src/ledger/logbook { Day }
import ../../src/room_year { RoomYear }
import ./daylight_chart { DaylightChart }
import ./spending_chart { SpendingChart }
import ./words

pub view RoomCharts(shown: RoomYear) {
  var pointed: Date? = none

  <section>
    <h2>"Light used"</h2>
    <p class="muted readout">
      if @pointed is some(date) {
        "{total_on(date, shown)}"
      } else {
        "The year's running total, in lux-hours. Point at a day, or use the arrow keys."
      }
    </p>
    <SpendingChart shown={shown} pointed={edit @pointed}/>
  </section>
  <section>
    <h2>"A year of light"</h2>
    <p class="muted readout">
      if @pointed is some(date) {
        "{spells_on(date, shown)}"
      } else {
        "When the shutters were open, on the accepted and waiting sheets."
      }
    </p>
    <DaylightChart shown={shown} pointed={edit @pointed}/>
  </section>
}

fn total_on(date: Date, shown: RoomYear) -> Text {
  if date > shown.today { return "{words.day(date)} is still to come." }
  total = shown.ledger.days.filter(day => day.date <= date).sum(day => light.dose(day.accepted))
  "{words.light(total)} used by {words.day(date)}."
}

fn spells_on(date: Date, shown: RoomYear) -> Text {
  day = shown.ledger.days.first_where(it => it.date == date)
    else return "{words.day(date)} has no sheet."
  if day.reported.is_empty() { return "{words.day(date)}: closed all day." }
  minutes = light.minutes_open(day.reported)
  "{words.day(date)}: open {words.duration(minutes)}, for {words.light(light.dose(day.reported))}."
}

data MonthRow { month: Text, minutes: Int, lux_hours: Int }
MonthRow is fields.Fields

// Each month is the difference of two running totals, so that rounding can't stop them adding up.
fn months_of(days: [Day]) -> List<MonthRow> {
  var rows = List<MonthRow>(), total = 0
  for month in 1..=12 {
    of_month = days.filter(day => day.date.month == month and not day.accepted.is_empty())
    if of_month.is_empty() { continue }
    earlier = total
    total += of_month.sum(day => light.dose(day.accepted))
    minutes = of_month.sum(day => light.minutes_open(day.accepted))
    rows.push(MonthRow {
      month: locale.month_name(month),
      minutes,
      lux_hours: in_lux_hours(total) - in_lux_hours(earlier),
    })
  }

  rows
}

pub view MonthTable(shown: RoomYear) {
  live columns = [
    data_table.column("month", "Month", sortable: false),
    data_table.column("minutes", "Open"),
    data_table.column("lux_hours", "Lux-hours"),
  ]
  live table = data_table.table(months_of(shown.ledger.days), row => row.month, @columns)

  <section>
    <h2>"Month by month"</h2>
    <data_table.Table
      table={@table}
      label="Accepted light by month"
      empty="No light has been accepted yet."
      cards={false}
    >
      view cell(row, field) {
        match field {
          "month" => "{row.month}"
          "minutes" => "{words.duration(row.minutes)}"
          else => "{row.lux_hours.with_commas()}"
        }
      }
    </data_table.Table>
    <p class="screen-only">
      <a href="/downloads/{shown.room.id}/{shown.year}" rel="external" download>
        "Download {shown.year} as a spreadsheet"
      </a>
    </p>
  </section>
}
