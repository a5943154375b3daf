// A room, as it's saved.
import time
import ../share/units { Lux, LuxHours }

pub type RoomName = Text
  where not it.is_blank() and it.char_count() <= 60, "Enter a name of up to 60 characters."

pub type Remark = Text where it.char_count() <= 500, "Keep this to 500 characters."

// `fabrics` tells the guides what the shutters protect.
pub data RoomDetails { name: RoomName, fabrics: Remark, usual_lux: Lux }

pub data Allowance { lux_hours: LuxHours, set_on: time.Date, set_by: Text, reason: Remark }

pub data Retirement { retired_on: time.Date, back_on: time.Date }

// A room keeps every allowance that it has had, oldest first. One that's retired takes no more
// sheets, and has a `retired_on` unless an earlier release retired it.
pub data Room {
  details: RoomDetails,
  allowances: List<Allowance>,
  is_retired: Bool = false,
  retired_on: time.Date? = none,
  past_retirements: List<Retirement> = [],
} where allowances.size > 0

pub fn Room.added_on(self) -> time.Date { @allowances[0].set_on }

pub fn Room.set_retired(edit self, is_retired: Bool, today: time.Date) {
  // A day that's wrongly excused could hide light, so only those since it was retired ever are.
  claim every date: time.Date {
    if @was_retired_all_day(date) and not (old self).was_retired_all_day(date) {
      old @retired_on is some(retired_on) and retired_on < date < today
    }
  }

  // A screen that's out of date may ask again, which mustn't move the day that it was retired.
  if @is_retired == is_retired { return }
  @is_retired = is_retired
  if is_retired {
    @retired_on = today
  } else if @retired_on.take() is some(retired_on) {
    @past_retirements.push(Retirement { retired_on, back_on: today })
  }
}

// The room as it would be if it came back today. One that's in use stays as it is.
pub fn Room.brought_back(self, today: time.Date) -> Room {
  var room = copy self
  room.set_retired(false, today)
  room
}

// The room was in use for part of a day on which it was retired or came back. A change of time zone
// can put such a day inside another retirement.
pub fn Room.was_retired_all_day(self, date: time.Date) -> Bool {
  @past_retirements.any(it => it.retired_on < date < it.back_on)
    and @past_retirements.all(it => date != it.retired_on and date != it.back_on)
}

// A year keeps the allowance that it ended with. One from before the room was added has its first.
pub fn Room.allowance_in(self, year: Int) -> LuxHours {
  claim every i, allowance in @allowances {
    is_set_in_time = i == 0 or allowance.set_on.year <= year
    is_replaced = any later in @allowances[i + 1..] { later.set_on.year <= year }
    if is_set_in_time and not is_replaced { result == allowance.lux_hours }
  }

  (@allowances.last_where(it => it.set_on.year <= year) else @allowances[0]).lux_hours
}
