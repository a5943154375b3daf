// Works out the light that fell in one room on one day, from reports that may overlap.
import ./units { Lux }

pub const minutes_in_day = 1_440

// A time of day, counted from midnight.
pub type Minute = Int where 0 <= it <= minutes_in_day

// The shutters were open from the start of the minute `from` until the start of `to`.
pub data Spell { from: Minute, to: Minute, lux: Lux } where from < to

pub fn Spell.minutes(self) -> Int { @to - @from }

// Light is kept in lux-minutes, which are exact. It's only rounded to lux-hours to be shown.
pub fn Spell.lux_minutes(self) -> Int { @lux * @minutes() }

pub spec fn Spell.covers(self, minute: Int) -> Bool { @from <= minute < @to }

pub fn Spell.overlaps(self, other: Spell) -> Bool { @from < other.to and other.from < @to }

// The highest reading for this minute, or 0 if nobody reported the shutters open.
pub fn brightest(spells: [Spell], minute: Int) -> Int {
  claim every spell in spells {
    if spell.from <= minute < spell.to { spell.lux <= result }
  }

  claim result == 0
    or any spell in spells { spell.from <= minute < spell.to and spell.lux == result }

  var lux = 0
  for spell in spells {
    if spell.from <= minute < spell.to { lux = max(lux, spell.lux) }
  }

  lux
}

// The rule in the brief: each minute before `end` counts once, at its brightest reading.
pub spec fn light_before(spells: [Spell], end: Int) -> Int {
  range_list(0, end).sum(minute => brightest(spells, minute))
}

// How many of the minutes before `end` someone reported the shutters open for.
spec fn minutes_lit_before(spells: [Spell], end: Int) -> Int {
  range_list(0, end).count(minute => brightest(spells, minute) > 0)
}

// The first time after `minute` at which a spell begins or ends, or else midnight.
fn next_change(spells: [Spell], minute: Minute) -> Minute {
  require minute < minutes_in_day
  claim result > minute
  claim every spell in spells {
    not (minute < spell.from < result) and not (minute < spell.to < result)
  }

  var next: Minute = minutes_in_day
  for spell in spells {
    if minute < spell.from < next { next = spell.from }
    if minute < spell.to < next { next = spell.to }
  }

  next
}

// Each spell ends before any later one begins, or just as it does.
pub spec fn are_in_order(spells: [Spell]) -> Bool {
  every i, earlier in spells {
    every j, later in spells {
      if i < j { earlier.to <= later.from }
    }
  }
}

// The day as it's counted: spells in order, none overlapping, each at the brightest reading.
pub fn merged(spells: [Spell]) -> List<Spell> {
  claim result.sum(spell => spell.lux_minutes()) == light_before(spells, minutes_in_day)
  claim result.sum(spell => spell.minutes()) == minutes_lit_before(spells, minutes_in_day)
  claim are_in_order(result)

  // Every minute of a counted spell is at its brightest reading.
  claim every spell in result {
    every minute in spell.from..spell.to { spell.lux == brightest(spells, minute) }
  }

  // No minute that anyone reported is left out, or counted as dimmer than they said.
  claim every reported in spells {
    every minute in reported.from..reported.to {
      any spell in result { spell.covers(minute) and spell.lux >= reported.lux }
    }
  }

  walk(spells, minute => brightest(spells, minute))
}

// Gives the minutes at which `lux_at` isn't 0, as spells. That may only change where one of
// `spells` begins or ends, so this looks at just those times.
pub fn walk(spells: [Spell], lux_at: fn(Int) -> Int) -> List<Spell> {
  proved require every minute in 0..minutes_in_day { lux_at(minute) >= 0 }
  proved require every minute in 1..minutes_in_day {
    lux_at(minute) == lux_at(minute - 1) or changes_at(spells, minute)
  }

  claim result.sum(spell => spell.lux_minutes()) == range_list(0, minutes_in_day).sum(lux_at)
  claim result.sum(spell => spell.minutes())
    == range_list(0, minutes_in_day).count(minute => lux_at(minute) > 0)
  claim are_in_order(result)
  claim every spell in result {
    every minute in spell.from..spell.to { spell.lux == lux_at(minute) }
  }

  claim every minute in 0..minutes_in_day {
    if lux_at(minute) > 0 {
      any spell in result { spell.covers(minute) }
    }
  }

  var counted = List<Spell>(), from: Minute = 0
  while from < minutes_in_day {
    invariant counted.sum(spell => spell.lux_minutes()) == range_list(0, from).sum(lux_at)
    invariant counted.sum(spell => spell.minutes())
      == range_list(0, from).count(minute => lux_at(minute) > 0)
    invariant are_in_order(counted) and every spell in counted { spell.to <= from }
    invariant every spell in counted {
      every minute in spell.from..spell.to { spell.lux == lux_at(minute) }
    }

    invariant every minute in 0..from {
      if lux_at(minute) > 0 {
        any spell in counted { spell.covers(minute) }
      }
    }

    (to, lux) = (next_change(spells, from), lux_at(from))
    proof steady_light(lux_at, from, to)
    if lux > 0 { add_spell(edit counted, Spell { from, to, lux }) }
    from = to
  }

  counted
}

pub spec fn changes_at(spells: [Spell], minute: Int) -> Bool {
  any spell in spells { spell.from == minute or spell.to == minute }
}

// While the brightness doesn't change, every minute adds as much as the first.
proof fn steady_light(lux_at: fn(Int) -> Int, from: Int, to: Int) {
  require 0 <= from <= to <= minutes_in_day
  require every minute in from + 1..to { lux_at(minute) == lux_at(minute - 1) }
  claim range_list(0, to).sum(lux_at)
    == range_list(0, from).sum(lux_at) + lux_at(from) * (to - from)
  claim range_list(0, to).count(minute => lux_at(minute) > 0)
    == range_list(0, from).count(minute => lux_at(minute) > 0)
      + if lux_at(from) > 0 { to - from } else { 0 }
  claim every minute in from..to { lux_at(minute) == lux_at(from) }

  if from < to { steady_light(lux_at, from, to - 1) }
}

// A spell that carries on from the last at the same reading is joined to it.
fn add_spell(edit spells: List<Spell>, next: Spell) {
  claim spells.sum(it => it.lux_minutes())
    == (old spells).sum(it => it.lux_minutes()) + next.lux_minutes()
  claim spells.sum(it => it.minutes()) == (old spells).sum(it => it.minutes()) + next.minutes()

  if spells.last() is some(last) and last.to == next.from and last.lux == next.lux {
    spells[spells.size - 1].to = next.to
  } else {
    spells.push(next)
  }
}

// The day's light, in lux-minutes.
pub fn dose(spells: [Spell]) -> Int {
  claim result == light_before(spells, minutes_in_day)

  merged(spells).sum(spell => spell.lux_minutes())
}

// How long the shutters were open, counting a minute once however many reports cover it.
pub fn minutes_open(spells: [Spell]) -> Int {
  claim result == minutes_lit_before(spells, minutes_in_day)

  merged(spells).sum(spell => spell.minutes())
}

// Some minutes for which the shutters were open, and the light that fell in them.
pub data Exposure { minutes: Int, lux_minutes: Int }

// To the nearest lux.
pub fn Exposure.average_lux(self) -> Int? {
  if @minutes == 0 { none } else { (@lux_minutes + @minutes / 2) / @minutes }
}

// The brightest of `spells` at this minute, or 0 if any of `others` covers it.
pub fn lux_beyond(spells: [Spell], others: [Spell], minute: Int) -> Int {
  if brightest(others, minute) > 0 { 0 } else { brightest(spells, minute) }
}

// The minutes that `spells` cover and `others` don't, each at its brightest reading.
pub fn beyond(spells: [Spell], others: [Spell]) -> Exposure {
  claim result.minutes == range_list(0, minutes_in_day)
    .count(minute => brightest(spells, minute) > 0 and brightest(others, minute) == 0)
  claim result.lux_minutes
    == range_list(0, minutes_in_day).sum(minute => lux_beyond(spells, others, minute))

  counted = walk(spells + others, minute => lux_beyond(spells, others, minute))
  Exposure {
    minutes: counted.sum(spell => spell.minutes()),
    lux_minutes: counted.sum(spell => spell.lux_minutes()),
  }
}

// No report can hide light that another has reported, and one that repeats what's known adds
// nothing. That also means that the order of the reports makes no difference.
pub proof fn more_reports_never_mean_less_light(some_spells: [Spell], all_spells: [Spell]) {
  require every spell in some_spells { all_spells.has(spell) }
  claim light_before(some_spells, minutes_in_day) <= light_before(all_spells, minutes_in_day)

  sum_le(
    range_list(0, minutes_in_day),
    minute => brightest(some_spells, minute),
    minute => brightest(all_spells, minute),
  )
}
