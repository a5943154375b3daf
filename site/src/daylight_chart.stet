// Every spell of a room's year, with the days across and the time of day down.
import time { Date }
import ../../share/light { Spell }
import ../../src/room_year { RoomYear }
import ./brightness { Shade }
import ./day_strip { Hours }
import ./words
import ./year_plot { left_of, Rule, YearPlot }

pub view DaylightChart(shown: RoomYear, edit pointed: Date?) {
  live ledger = shown.ledger
  live hours = Hours.around(@ledger.days.flat_map(day => day.reported))
  live rules =
    @hours.marks().map(hour => Rule { y: @hours.percent(hour * 60), label: words.clock(hour * 60) })

  <YearPlot
    year={shown.year}
    today={shown.today}
    label="When the shutters were open on each day"
    rules={@rules}
    pointed={edit @pointed}
  >
    for date in @ledger.missing_days key date {
      <rect class="missing" x={left_of(date)} y="0" width="1" height="100"/>
    }
    for day in @ledger.days key day.date {
      for i, spell in light.merged(day.reported) key i {
        <Bar date={day.date} spell={spell} hours={@hours} usual_lux={@ledger.budget.usual_lux}/>
      }
    }
  </YearPlot>
  <ul class="legend">
    for shade in Shade.all key shade { <li><i class="shade-{shade.name}"></i>{shade.label}</li> }
    if not @ledger.missing_days.is_empty() { <li><i class="missing"></i>"No sheet"</li> }
  </ul>
}

view Bar(date: Date, spell: Spell, hours: Hours, usual_lux: Int) {
  live top = hours.percent(spell.from)

  <rect
    class="spell shade-{brightness.shade(spell.lux, usual_lux).name}"
    x={left_of(date)}
    y={@top.to_fixed(1)}
    width="1"
    height={(hours.percent(spell.to) - @top).to_fixed(1)}
  />
}
