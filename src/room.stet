// A room, as it's saved.
import time
import ../share/units { Lux, LuxHours }

pub type RoomName = Text
  where not it.is_blank() and it.char_count() <= 60, "Enter a name of up to 60 characters."

pub type Remark = Text where it.char_count() <= 500, "Keep this to 500 characters."

// `fabrics` tells the guides what the shutters protect.
pub data RoomDetails { name: RoomName, fabrics: Remark, usual_lux: Lux }

pub data Allowance { lux_hours: LuxHours, set_on: time.Date, set_by: Text, reason: Remark }

// A room keeps every allowance that it has had, oldest first. One that's retired takes no more
// sheets.
pub data Room { details: RoomDetails, allowances: List<Allowance>, is_retired: Bool = false }
  where allowances.size > 0

pub fn Room.added_on(self) -> time.Date { @allowances[0].set_on }

// A year keeps the allowance that it ended with. One from before the room was added has its first.
pub fn Room.allowance_in(self, year: Int) -> LuxHours {
  claim every i, allowance in @allowances {
    is_set_in_time = i == 0 or allowance.set_on.year <= year
    is_replaced = any later in @allowances[i + 1..] { later.set_on.year <= year }
    if is_set_in_time and not is_replaced { result == allowance.lux_hours }
  }

  (@allowances.last_where(it => it.set_on.year <= year) else @allowances[0]).lux_hours
}
