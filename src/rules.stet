// What has to be true of every change, from the State `before` it to the State `after`. state.stet
// enforces these. Unless it says otherwise, each looks only at the rows that changed.
import time { Date }
import server/members { Members }
import server/private_rows
import ./ledger
import ./names { name_key }
import ./roles
import ./room { Room }
import ./sheet { Event, Sheet }
import ./state { State }

pub fn peoples_names_differ(before: State, after: State) -> Bool {
  after.names.all_changes(before.names, (id, _, new_name) => {
    name = new_name else return true
    after.names.all()
      .to_list()
      .all(((other_id, other)) => { other_id == id or name_key(other) != name_key(name) })
  })
}

pub fn new_names_are_legible(before: State, after: State) -> Bool {
  after.names.all_changes(before.names, (_, old_name, new_name) => {
    name = new_name else return true
    old_name == name or names.flaw(name) is none
  })
    and after.rooms.all_new_values(
      before.rooms,
      room => room.details.name,
      name => names.flaw(name) is none,
    )
}

// This looks at every open invitation, since a change to its sender's account edits no row here.
pub fn invitations_are_backed(after: State, accounts: Members) -> Bool {
  after.invited_by.all().to_list().all(((id, sender_id)) => {
    (some(invitee), some(sender)) = (accounts.get(id), accounts.get(sender_id)) else return false
    invitee.invited and roles.is_conservator(sender.role) and not sender.disabled
  })
}

pub fn rooms_are_untouched(before: State, after: State) -> Bool {
  after.rooms.all_changes(before.rooms, (_, _, _) => false)
}

pub fn room_names_differ(before: State, after: State) -> Bool {
  after.rooms.all_changes(before.rooms, (id, old_room, new_room) => {
    room = new_room else return true
    old_room?.details.name == room.details.name
      or after.rooms.all().to_list().all(((other_id, other)) => {
        other_id == id or name_key(other.details.name) != name_key(room.details.name)
      })
  })
}

pub fn calendar_is_untouched(before: State, after: State) -> Bool {
  after.seasons.all_changes(before.seasons, (_, _, _) => false)
    and after.time_zone == before.time_zone
}

pub fn earlier_allowances_are_kept(before: State, after: State) -> Bool {
  after.rooms.all_changes(before.rooms, (_, old_room, new_room) => {
    (some(previous), some(room)) = (old_room, new_room) else return true
    keeps_allowances(previous, room)
  })
}

fn keeps_allowances(previous: Room, room: Room) -> Bool {
  count = previous.allowances.size
  room.allowances.size >= count and room.allowances[..count] == previous.allowances
}

pub fn new_allowances_are_true(before: State, after: State, user_id: Str, now: Moment) -> Bool {
  after.rooms.all_changes(before.rooms, (_, old_room, new_room) => {
    room = new_room else return true
    are_signed(room, old_room?.allowances.size else 0, user_id, before.today(now))
  })
}

// The allowances from this position on have the user's name and today's date. Each has a reason
// too, apart from a room's first.
fn are_signed(room: Room, from: Size, user_id: Str, today: Date) -> Bool {
  every i, allowance in room.allowances {
    i < from
      or (allowance.set_by == user_id
        and allowance.set_on == today
        and (i == 0 or not allowance.reason.is_blank()))
  }
}

// The harm that those two rules are there to prevent. A year that's over was rationed by its
// allowance, so a later change mustn't make it look overspent, or hide that it was.
pub proof fn past_years_keep_their_allowances(
  previous: Room,
  room: Room,
  user_id: Str,
  today: Date,
  year: Int,
) {
  require keeps_allowances(previous, room)
    and are_signed(room, previous.allowances.size, user_id, today)
  claim if year < today.year { room.allowance_in(year) == previous.allowance_in(year) }
}

pub fn writes_only_on_own_sheets(before: State, after: State, user_id: Str) -> Bool {
  after.sheets.all_changes(before.sheets, (_, old_sheet, new_sheet) => {
    sheet = new_sheet else return true
    previous = old_sheet else return sheet.guide_id == user_id
    sheet.guide_id == previous.guide_id
      and (sheet.report == previous.report or sheet.guide_id == user_id)
  })
}

// Changing an accepted sheet in any way counts as a decision too.
pub fn makes_no_decision(before: State, after: State) -> Bool {
  after.sheets.all_changes(before.sheets, (_, old_sheet, new_sheet) => {
    old_sheet?.status != :accepted
      and new_sheet?.status != :accepted
      and new_sheet?.status != :returned
  })
}

// A sheet only comes to be waiting or withdrawn by its own guide's hand, and never from accepted.
pub fn corrects_and_withdraws_only_own_sheets(before: State, after: State, user_id: Str) -> Bool {
  after.sheets.all_changes(before.sheets, (_, old_sheet, new_sheet) => {
    sheet = new_sheet else return true
    sheet.status is :accepted | :returned
      or (sheet.guide_id == user_id and old_sheet?.status != :accepted)
  })
}

pub fn withdrawn_sheets_are_untouched(before: State, after: State) -> Bool {
  after.sheets.all_old_rows(before.sheets, sheet => sheet.status is not :withdrawn)
}

pub fn retired_rooms_get_no_sheets(before: State, after: State) -> Bool {
  after.sheets.all_new_values(
    before.sheets,
    sheet => sheet.report.room_id,
    id => after.rooms.get(id)?.is_retired != true,
  )
}

pub fn accepted_readings_are_fixed(before: State, after: State) -> Bool {
  after.sheets.all_changes(before.sheets, (_, old_sheet, new_sheet) => {
    (old_sheet?.status != :accepted and new_sheet?.status != :accepted)
      or old_sheet?.report == new_sheet?.report
  })
}

pub fn dates_have_come(before: State, after: State, now: Moment) -> Bool {
  after.sheets.all_new_values(
    before.sheets,
    sheet => sheet.report.date,
    date => date <= before.today(now),
  )
}

// Each sheet that changed is still there, and has a new event that's private to its guide. Its
// revision is the next, so it can't be mistaken for a version that someone saw earlier.
pub fn each_step_is_recorded(before: State, after: State) -> Bool {
  after.sheets.all_changes(before.sheets, (id, old_sheet, new_sheet) => {
    new_sheet is some(sheet)
      and sheet.revision == (old_sheet?.revision else 0) + 1
      and not before.history.has((id, sheet.revision))
      and after.history.get((id, sheet.revision))?.owner == sheet.guide_id
  })
}

// Each new event is about a sheet that has just changed, and says who changed it, when and how.
// This reads private rows, so main.stet lets only `State.rules` call it.
pub fn new_events_are_true(before: State, after: State, user_id: Str, now: Moment) -> Bool {
  after.history.all_changes(before.history, ((id, revision), _, new_row) => {
    stored = new_row else return true
    (previous, some(sheet)) = (before.sheets.get(id), after.sheets.get(id)) else return false
    event = stored.read(private_rows.read_as(sheet.guide_id)) else return false
    revision == sheet.revision
      and previous?.revision != revision
      and event.user_id == user_id
      and event.at == now
      and describes(event, previous, sheet)
  })
}

fn describes(event: Event, previous: Sheet?, sheet: Sheet) -> Bool {
  reads_the_same = previous?.report == sheet.report
  match event.step {
    :hand_in => sheet.status is :waiting and previous is none
    :correct => sheet.status is :waiting and previous is not none
    :withdraw => sheet.status is :withdrawn and reads_the_same
    :accept => sheet.status is :accepted and reads_the_same
    :send_back => sheet.status is :returned and reads_the_same and not event.remark.is_blank()
  }
}

pub fn plans_are_untouched(before: State, after: State) -> Bool {
  after.plans.all_changes(before.plans, (_, _, _) => false)
}

pub fn closed_plans_are_untouched(before: State, after: State, now: Moment) -> Bool {
  after.plans.all_old_rows(before.plans, plan => {
    not plan.is_cancelled and plan.details.schedule.last_day.year >= before.today(now).year
  })
}

// A change of time zone can leave a plan two years ahead, so only a new year is tested.
pub fn plans_are_in_reach(before: State, after: State, now: Moment) -> Bool {
  after.plans.all_changes(before.plans, (_, old_plan, new_plan) => {
    plan = new_plan else return true
    (year, this_year) = (plan.details.schedule.first_day.year, before.today(now).year)
    after.rooms.get(plan.room_id)?.is_retired == false
      and (this_year <= year <= this_year + 1 or old_plan?.details.schedule.first_day.year == year)
  })
}

// This looks only at a year in which a booking has been made or changed, so it never refuses a
// sheet or an allowance.
pub fn bookings_are_affordable(before: State, after: State, now: Moment) -> Bool {
  after.plans.all_changes(before.plans, (_, _, new_plan) => {
    plan = new_plan else return true
    if plan.is_cancelled or plan.details.schedule.booking is none { return true }
    room = after.rooms.get(plan.room_id) else return false
    (year, today) = (plan.details.schedule.year(), before.today(now))
    total = ledger.budget_of(after, plan.room_id, room, year, today).committed()
    total <= room.allowance_in(year) * 60
      or total <= ledger.budget_of(before, plan.room_id, room, year, today).committed()
  })
}

// A plan's revision is the next, so it can't be mistaken for a version that someone saw earlier.
pub fn plan_changes_are_signed(before: State, after: State, user_id: Str, now: Moment) -> Bool {
  after.plans.all_changes(before.plans, (_, old_plan, new_plan) => {
    new_plan is some(plan)
      and (old_plan is none or old_plan?.room_id == plan.room_id)
      and plan.revision == (old_plan?.revision else 0) + 1
      and plan.changed_by == user_id
      and plan.changed_at == now
  })
}

pub fn rooms_exist(before: State, after: State) -> Bool {
  after.sheets.all_new_values(
    before.sheets,
    sheet => sheet.report.room_id,
    id => after.rooms.has(id),
  ) and after.rooms.all_changes(before.rooms, (id, _, _) => after.rooms.has(id))
}

// An open day outside its season's year would never be counted among those that are left.
pub fn seasons_are_in_their_years(before: State, after: State) -> Bool {
  after.seasons.all_changes(before.seasons, (year, _, new_season) => {
    season = new_season else return true
    season.first_day.year == year
      and season.last_day.year == year
      and season.exceptions.all(it => it.date.year == year)
  })
}
