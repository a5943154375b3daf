// What has to be true of every change, from the State `before` it to the State `after`. state.stet
// enforces these. Each looks only at the rows that changed.
import ./state { State }

pub fn rooms_are_untouched(before: State, after: State) -> Bool {
  after.rooms.all_changes(before.rooms, (_, _, _) => false)
}

pub fn calendar_is_untouched(before: State, after: State) -> Bool {
  after.seasons.all_changes(before.seasons, (_, _, _) => false)
    and after.time_zone == before.time_zone
}

pub fn earlier_allowances_are_kept(before: State, after: State) -> Bool {
  after.rooms.all_changes(before.rooms, (_, old_room, new_room) => {
    (some(previous), some(room)) = (old_room, new_room) else return true
    count = previous.allowances.size
    room.allowances.size >= count and room.allowances[..count] == previous.allowances
  })
}

pub fn writes_only_on_own_sheets(before: State, after: State, user_id: Str) -> Bool {
  after.sheets.all_changes(before.sheets, (_, old_sheet, new_sheet) => {
    sheet = new_sheet else return true
    previous = old_sheet else return sheet.guide_id == user_id
    sheet.guide_id == previous.guide_id
      and (sheet.report == previous.report or sheet.guide_id == user_id)
  })
}

// Changing an accepted sheet in any way counts as a decision too.
pub fn makes_no_decision(before: State, after: State) -> Bool {
  after.sheets.all_changes(before.sheets, (_, old_sheet, new_sheet) => {
    old_sheet?.status != :accepted
      and new_sheet?.status != :accepted
      and new_sheet?.status != :returned
  })
}

pub fn accepted_readings_are_fixed(before: State, after: State) -> Bool {
  after.sheets.all_changes(before.sheets, (_, old_sheet, new_sheet) => {
    (old_sheet?.status != :accepted and new_sheet?.status != :accepted)
      or old_sheet?.report == new_sheet?.report
  })
}

pub fn dates_have_come(before: State, after: State, now: Moment) -> Bool {
  after.sheets.all_new_values(
    before.sheets,
    sheet => sheet.report.date,
    date => date <= before.today(now),
  )
}

// Each sheet that changed is still there, and has a new event that's private to its guide.
pub fn each_step_is_recorded(before: State, after: State) -> Bool {
  after.sheets.all_changes(before.sheets, (id, _, new_sheet) => {
    new_sheet is some(sheet)
      and not before.history.has((id, sheet.revision))
      and after.history.get((id, sheet.revision))?.owner == sheet.guide_id
  })
}

pub fn rooms_exist(before: State, after: State) -> Bool {
  after.sheets.all_new_values(
    before.sheets,
    sheet => sheet.report.room_id,
    id => after.rooms.has(id),
  ) and after.rooms.all_changes(before.rooms, (id, _, _) => after.rooms.has(id))
}

// An open day outside its season's year would never be counted among those that are left.
pub fn seasons_are_in_their_years(before: State, after: State) -> Bool {
  after.seasons.all_changes(before.seasons, (year, _, new_season) => {
    season = new_season else return true
    season.first_day.year == year
      and season.last_day.year == year
      and season.exceptions.all(it => it.date.year == year)
  })
}
