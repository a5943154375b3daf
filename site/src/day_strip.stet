// One room's day on a time line: a lane for each sheet, and one for how they count together.
import ../../share/light { Spell }
import ../../src/register { ShownSheet }
import ./brightness
import ./words

// The whole hours that a drawing has to cover, which are at least those of a visiting day.
pub data Hours { first: Int, last: Int }

pub fn Hours.around(spells: [Spell]) -> Hours {
  var hours = Hours { first: 9, last: 18 }
  for spell in spells {
    hours = Hours {
      first: min(hours.first, spell.from / 60),
      last: max(hours.last, spell.to.ceil_div(60)),
    }
  }

  hours
}

// How far along a minute is, from 0 to 100.
pub fn Hours.percent(self, minute: Int) -> F64 {
  F64(minute - @first * 60) * 100.0 / F64((@last - @first) * 60)
}

// The hours to label, which are few enough for a phone.
pub fn Hours.marks(self) -> List<Int> {
  step = if @last - @first > 12 { 6 } else { 3 }
  var marks = List<Int>()
  for hour in @first..=@last {
    if hour % step == 0 { marks.push(hour) }
  }

  marks
}

// `others` are the other sheets that count for the same room and day.
pub view DayStrip(label: Str, spells: List<Spell>, others: List<ShownSheet>, usual_lux: Int) {
  live all_spells = spells + others.flat_map(other => other.report.spells())
  live hours = Hours.around(@all_spells)

  <div class="day-strip">
    <Lane label={label} spells={spells} hours={@hours} usual_lux={usual_lux}/>
    for other in others {
      <Lane
        label={other.guide}
        spells={other.report.spells()}
        hours={@hours}
        usual_lux={usual_lux}
      />
    }
    if not others.is_empty() {
      <Lane
        label="Together"
        spells={@all_spells}
        hours={@hours}
        usual_lux={usual_lux}
        class="together"
      />
    }
    <div class="axis" aria-hidden="true">
      for hour in @hours.marks() {
        <small
          class.at-start={hour == @hours.first}
          class.at-end={hour == @hours.last}
          style.left="{@hours.percent(hour * 60)}%"
        >
          {words.clock(hour * 60)}
        </small>
      }
    </div>
  </div>
}

view Lane(label: Str, spells: List<Spell>, hours: Hours, usual_lux: Int, ...div) {
  <div class="lane" ...>
    <p><span>{label}</span><small>{words.light(light.dose(spells))}</small></p>
    <div class="track">
      for i, spell in light.merged(spells) key i {
        <span
          class="spell shade-{brightness.shade(spell.lux, usual_lux).name}"
          role="img"
          aria-label={words.spell(spell)}
          data-tip={words.spell(spell)}
          style.left="{hours.percent(spell.from)}%"
          style.right="{100.0 - hours.percent(spell.to)}%"
        >
          <b>{spell.lux.with_commas()}</b>
        </span>
      }
    </div>
  </div>
}
