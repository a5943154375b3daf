// What a guide writes on a sheet.
import time { Date, TimeOfDay }
import ./light { minutes_in_day, Spell }
import ./season { minute_of }
import ./units { Lux }

// `id` only tells one row of a form from another.
pub data Reading { key id: Int, opened: TimeOfDay, closed: TimeOfDay, lux: Lux }
  where minute_of(opened) < closing_minute(closed), "The shutters have to open before they close."

// A clock has no 24:00, so closing at 00:00 means at the end of the day.
fn closing_minute(closed: TimeOfDay) -> light.Minute {
  if minute_of(closed) == 0 { minutes_in_day } else { minute_of(closed) }
}

// Whether the shutters were open for this minute of the day, going by just what the guide wrote.
pub spec fn Reading.covers(self, minute: Int) -> Bool {
  closes_at_midnight = @closed.hour == 0 and @closed.minute == 0
  @opened.hour * 60 + @opened.minute <= minute
    and minute < if closes_at_midnight { 24 * 60 } else { @closed.hour * 60 + @closed.minute }
}

pub fn Reading.spell(self) -> Spell {
  claim result.lux == @lux
  claim every minute: Int { result.covers(minute) == @covers(minute) }

  Spell { from: minute_of(@opened), to: closing_minute(@closed), lux: @lux }
}

// One room on one day. With no readings, it says that the shutters stayed closed.
pub data Report { room_id: Text, date: Date, readings: List<Reading> }
  where readings.size <= 48, "A sheet has room for 48 readings. Put the rest on another."

pub fn Report.spells(self) -> List<Spell> { @readings.map(reading => reading.spell()) }

pub type Status = waiting | accepted | returned | withdrawn

// Whether a sheet's light has to be allowed for.
pub fn Status.counts(self) -> Bool { self is :waiting | :accepted }

// Something that's done to a sheet.
pub type Step = hand_in | correct | withdraw | accept | send_back
