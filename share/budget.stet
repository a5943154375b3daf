// Shares what's left of a room's allowance among the open days that are left.
import ./light { Minute }
import ./units { Lux, LuxHours }

const quarter_hour = 15

// What today's sheets have done to a Budget. `minutes_spent` have come off today's hours, and
// `released` is the held light that the sheets have freed. The others are their parts of the
// Budget's own figures.
pub data TodaysSheets {
  minutes_spent: Minute = 0,
  accepted: Int = 0,
  reported: Int = 0,
  minutes_returned: Int = 0,
  released: Int = 0,
}

// `accepted` is the light on the accepted sheets, in lux-minutes. `reported` is the light on those
// and the waiting ones together, which is less than their sum wherever they overlap.
// `days_missing` are the past open days that have no such sheet. `minutes_returned` are the minutes
// of the other days that only returned sheets cover. `held` is the light that's booked, and on no
// sheet that counts. `today` is all zeros unless today is one of the days left.
pub data Budget {
  allowance: LuxHours,
  accepted: Int,
  reported: Int,
  usual_lux: Lux,
  days_left: Size,
  days_missing: Size,
  minutes_returned: Int,
  held: Int,
  visiting_minutes: Minute,
  today: TodaysSheets,
}

pub fn Budget.without_todays_sheets(self) -> Budget {
  Budget {
    ..self,
    accepted: @accepted - @today.accepted,
    reported: @reported - @today.reported,
    minutes_returned: @minutes_returned - @today.minutes_returned,
    held: @held + @today.released,
    today: TodaysSheets {},
  }
}

// The year's light, if the shutters are open this long on each day that's left, and were on each
// that's missing, and at the times on the returned sheets, and all the held light falls. The time
// that's been spent today is part of today's hours, and its light is in the other figures already.
spec fn Budget.total_with(self, minutes: Int) -> Int {
  @reported
    + @held
    + @minutes_returned * @usual_lux
    + (minutes * (@days_left + @days_missing) - min(minutes, @today.minutes_spent)) * @usual_lux
}

// These hours are the whole visiting day, or else the most quarters of an hour that don't
// overspend.
spec fn Budget.is_most_affordable(self, minutes: Int) -> Bool {
  is_longest = minutes < @visiting_minutes
    and minutes % 15 == 0
    and @total_with(min(minutes + 15, @visiting_minutes)) > @allowance * 60
  (minutes == 0 or @total_with(minutes) <= @allowance * 60)
    and (minutes == @visiting_minutes or is_longest)
}

proof fn longer_hours_take_more_light(budget: Budget) {
  require budget.days_left > 0
  claim every shorter: Int {
    every longer: Int {
      if shorter <= longer { budget.total_with(shorter) <= budget.total_with(longer) }
    }
  }
}

// In lux-minutes. A returned sheet's reading may be mistyped, so the usual one stands in for it.
pub fn Budget.set_aside(self) -> Int { @minutes_returned * @usual_lux }

// The light that isn't free for the daily hours, in lux-minutes.
pub fn Budget.committed(self) -> Int { @reported + @set_aside() + @held }

// How far that's over the allowance, in whole lux-hours.
pub fn Budget.shortfall(self) -> Int {
  claim (result == 0) == (@total_with(0) <= @allowance * 60)
  claim if result != 0 { 0 <= result * 60 - (@total_with(0) - @allowance * 60) < 60 }

  in_lux_hours(max(0, @committed() - @allowance * 60))
}

// How long the shutters may be open on each day that's left, or none once the season is over.
// Today's sheets don't change that, unless keeping to it would then overspend the allowance.
pub fn Budget.daily_minutes(self) -> Minute? {
  spec morning = @without_todays_sheets()
  claim (result is none) == (@days_left == 0)

  // Keeping to it never overspends the allowance, and a room that's already over gets nothing.
  claim if result is some(minutes) { minutes == 0 or @total_with(minutes) <= @allowance * 60 }

  // Today's sheets never raise it.
  claim if result is some(minutes) {
    minutes == 0 or morning.total_with(minutes) <= @allowance * 60
  }

  // It's the whole visiting day, or else the most quarters of an hour that the room can afford,
  // both with today's sheets and without them.
  claim if result is some(minutes) and minutes != @visiting_minutes {
    minutes < @visiting_minutes
      and minutes % 15 == 0
      and max(@total_with(minutes + 15), morning.total_with(minutes + 15)) > @allowance * 60
  }

  // The hours that the guides read in the morning stand for as long as the room can afford them.
  // It always can if today's sheets keep to them, and add no more light than that time usually
  // does.
  claim every hours: Minute {
    is_kept_to = @today.minutes_spent <= hours
      and @total_with(0) - morning.total_with(0) <= @today.minutes_spent * @usual_lux
    if @days_left > 0
        and morning.is_most_affordable(hours)
        and (is_kept_to or @total_with(hours) <= @allowance * 60) {
      result == hours
    }
  }

  if @days_left == 0 { return none }
  without_sheets = @without_todays_sheets()
  proof longer_hours_take_more_light(self)
  proof longer_hours_take_more_light(without_sheets)
  min(without_sheets.affordable_minutes(), @affordable_minutes())
}

fn Budget.affordable_minutes(self) -> Minute {
  require @days_left > 0
  claim @is_most_affordable(result)

  left = @allowance * 60 - @committed()
  if left < 0 { return 0 }

  // A missing day's light has probably fallen already, so it keeps its share until its sheet is in.
  affordable = daily_share(left / @usual_lux, @days_left + @days_missing, @today.minutes_spent)
  prove @total_with(affordable) <= @allowance * 60 < @total_with(affordable + 1)
  proof longer_hours_take_more_light(self)
  if affordable >= @visiting_minutes { return @visiting_minutes }
  affordable - affordable % quarter_hour
}

// The most minutes that each of `days` can have out of `spare`, if one has had `spent` of its own.
fn daily_share(spare: Int, days: Int, spent: Minute) -> Int {
  require spare >= 0 and days > 0
  claim result >= 0 and result * days - min(result, spent) <= spare
  claim (result + 1) * days - min(result + 1, spent) > spare

  even = (spare + spent) / days

  // If that day has already had more than an even share, the others divide what's spare.
  if even >= spent { even } else { spare / (days - 1) }
}

// What remains of today's hours, on a day that's one of those left.
pub fn Budget.minutes_left_today(self) -> Minute {
  spec hours = @daily_minutes() else 0
  claim 0 <= result <= hours
  claim if @today.minutes_spent < hours {
    result + @today.minutes_spent == hours
  } else {
    result == 0
  }

  // Opening for that long, and for the daily hours on each of the other days, never overspends.
  spec other_days = @days_left + @days_missing - 1
  claim hours == 0 or @total_with(0) + (result + hours * other_days) * @usual_lux <= @allowance * 60

  max(0, (@daily_minutes() else 0) - @today.minutes_spent)
}

// Light is rounded up to be shown, so that no figure makes a room look safer than it is.
pub fn in_lux_hours(lux_minutes: Int) -> Int { lux_minutes.ceil_div(60) }

// A budget in whole lux-hours. `left` is below zero for a room that's overspent.
pub data Figures { used: Int, waiting: Int, left: Int }

pub fn Budget.figures(self) -> Figures {
  claim result.used + result.waiting + result.left == @allowance
  claim result.used * 60 >= @accepted and result.left * 60 <= @allowance * 60 - @reported

  // Neither is rounded by as much as a whole lux-hour.
  claim result.used * 60 < @accepted + 60 and result.left * 60 > @allowance * 60 - @reported - 60
  claim (result.left < 0) == (@reported > @allowance * 60)

  (used, reported) = (in_lux_hours(@accepted), in_lux_hours(@reported))
  Figures { used, waiting: reported - used, left: @allowance - reported }
}
