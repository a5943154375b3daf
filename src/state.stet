// What the server saves, and the rules that it follows. Rows are held in memory, and each change is
// synced to a log on disk before the reply is sent.
import time
import tzdata
import server/members
import server/private_rows { Private }
import server/saved_state
import server/store
import ../share/report { Report, Status, Step }
import ../share/season { Season }
import ./limits
import ./plan { Plan, PlanIndexes }
import ./roles { Role }
import ./room { Remark, Room }
import ./rules
import ./sheet { Event, Sheet, SheetIndexes }

// A form shows the message that follows each `where`.
pub type UserName = Text
  where not it.is_blank() and it.char_count() <= 100, "Enter a name of up to 100 characters."

pub type State {
  // By user id. Show these to others, and not email addresses.
  pub names: store.Table<Text, UserName> = store.Table(),
  pub rooms: store.Table<Text, Room> = store.Table(),                                  // by id
  pub sheets: store.Table<Text, Sheet, store.InMemory, SheetIndexes> = store.Table(),  // by id

  // By the sheet's id and its revision. Each row is private to that sheet's guide.
  pub history: store.Table<(Text, Int), Private<Event>> = store.Table(),
  pub seasons: store.Table<Int, Season> = store.Table(),  // by year
  pub time_zone: Text = "UTC",

  // Who last sent each invitation that hasn't been taken up, by the invitee's id. One from before
  // this was saved has no row.
  pub invited_by: store.Table<Text, Text> = store.Table(),
  pub plans: store.Table<Text, Plan, store.InMemory, PlanIndexes> = store.Table(),  // by id
}

// The date by the house's own clock.
pub fn State.today(self, now: Moment) -> time.Date {
  (tzdata.load(@time_zone) else panic("only a known zone is saved")).to_local(now).date
}

pub fn State.season(self, year: time.Year) -> Season {
  season = @seasons.get(year) else return Season.all_year(year)
  if season.first_day.year != year { panic("a season is saved under its own year") }
  season
}

pub fn State.room_of(self, sheet: Sheet) -> Room {
  @rooms.get(sheet.report.room_id) else panic("a sheet's room exists")
}

// Saves a sheet as a step has left it, and adds that step to its history.
pub fn State.record(
  edit self,
  tx: saved_state.Tx,
  id: Str,
  sheet: Sheet,
  step: Step,
  remark: Remark,
) {
  revision = sheet.revision + 1
  event = Event { step, user_id: tx.user_id, at: tx.now, remark }
  @history.insert((id, revision), Private(sheet.guide_id, event))
  @sheets.put(id, Sheet { ..sheet, revision })
}

// Since `before`, this sheet has been given that report and status. Nothing else has changed but
// the history, so a remark can't have been copied to where another guide would read it.
pub spec fn State.has_changed_only(
  self,
  before: State,
  id: Str,
  report: Report?,
  status: Status,
) -> Bool {
  @sheets.row(id) is some(sheet)
    and sheet.report == report
    and sheet.status == status
    and @sheets.differs_only_at(before.sheets, id)
    and identical(self, State { ..before, sheets: @sheets, history: @history })
}

pub State is store.Tables

pub const database = saved_state.Database<State>.new()

// Users sign in with an email address that they've shown is theirs. Their session is in a cookie.
pub const store_options: saved_state.Options = saved_state.Options {
  members: members.Options {
    token_transport: :cookie,
    names: :confirmed_emails,
    // This lets a conservator who leaves be removed by another.
    top_role: Role.conservator.rank(),
  },
}

pub State is saved_state.Stored {
  keeps_members = true
  keeps_jobs = true
  staff_role = Role.conservator.rank()  // The lowest rank for an export that takes `Staff`.

  // This runs after every change, whichever mutation or job made it. If a rule is broken,
  // nothing is saved. Each `proved require` has `stet prove` show that no mutation breaks its rule.
  fn rules(before: State, after: State, edit tx: saved_state.Tx) {
    // A new table won't compile until it's listed here, which is a reminder to give it a rule.
    State {
      names,
      history,
      rooms: _,
      sheets: _,
      seasons: _,
      time_zone: _,
      invited_by: _,
      plans: _,
    } = after

    is_conservator = roles.is_conservator(tx.role)

    only_own_name = names.all_changes(before.names, (member_id, _, _) => member_id == tx.user_id)
    kept_own_name = tx.keeps_rule(
      "only a conservator can set someone else's name",
      only_own_name or is_conservator,
    )
    proved require kept_own_name

    kept_people_apart =
      tx.keeps_rule("nobody is given another's name", rules.peoples_names_differ(before, after))
    proved require kept_people_apart

    kept_legible = tx.keeps_rule(
      "no new or changed name is blank, or has a direction control",
      rules.new_names_are_legible(before, after),
    )
    proved require kept_legible

    // The accounts are Stet's, so this one is only checked.
    tx.guard_rule(
      "an invitation is only open while its sender is a conservator, and isn't disabled",
      rules.invitations_are_backed(after, tx.members),
    )

    kept_rooms = tx.keeps_rule(
      "only a conservator can change a room or its allowance",
      is_conservator or rules.rooms_are_untouched(before, after),
    )
    proved require kept_rooms

    kept_names =
      tx.keeps_rule("no two rooms have the same name", rules.room_names_differ(before, after))
    proved require kept_names

    kept_allowances = tx.keeps_rule(
      "a room's earlier allowances are kept",
      rules.earlier_allowances_are_kept(before, after),
    )
    proved require kept_allowances

    kept_signatures = tx.keeps_rule(
      "a new allowance says who really set it, on what day, and why",
      rules.new_allowances_are_true(before, after, tx.user_id, tx.now),
    )
    proved require kept_signatures

    kept_calendar = tx.keeps_rule(
      "only a conservator can change the season or the clock",
      is_conservator or rules.calendar_is_untouched(before, after),
    )
    proved require kept_calendar

    kept_own_words = tx.keeps_rule(
      "only its guide can write on a sheet",
      rules.writes_only_on_own_sheets(before, after, tx.user_id),
    )
    proved require kept_own_words

    kept_decisions = tx.keeps_rule(
      "only a conservator can accept or return a sheet, or take back an acceptance",
      is_conservator or rules.makes_no_decision(before, after),
    )
    proved require kept_decisions

    kept_own_steps = tx.keeps_rule(
      "only its guide can correct or withdraw a sheet, and not while it's accepted",
      rules.corrects_and_withdraws_only_own_sheets(before, after, tx.user_id),
    )
    proved require kept_own_steps

    kept_withdrawals =
      tx.keeps_rule("a withdrawal is final", rules.withdrawn_sheets_are_untouched(before, after))
    proved require kept_withdrawals

    kept_retired = tx.keeps_rule(
      "a retired room takes no new sheets",
      rules.retired_rooms_get_no_sheets(before, after),
    )
    proved require kept_retired

    kept_accepted = tx.keeps_rule(
      "an accepted sheet's readings can't change",
      rules.accepted_readings_are_fixed(before, after),
    )
    proved require kept_accepted

    kept_dates = tx.keeps_rule(
      "no sheet is for a day that hasn't come",
      rules.dates_have_come(before, after, tx.now),
    )
    proved require kept_dates

    kept_record = tx.keeps_rule(
      "a sheet is never deleted, and each step is added to its history",
      rules.each_step_is_recorded(before, after),
    )
    proved require kept_record

    kept_events = tx.keeps_rule(
      "a step in a sheet's history says who really took it, when, and what they did",
      rules.new_events_are_true(before, after, tx.user_id, tx.now),
    )
    proved require kept_events

    kept_history = tx.keeps_rule(
      "a sheet's history is never rewritten",
      history.all_old_rows(before.history, _ => false),
    )
    proved require kept_history

    kept_plans = tx.keeps_rule(
      "only a conservator can make, change or cancel a plan",
      is_conservator or rules.plans_are_untouched(before, after),
    )
    proved require kept_plans

    kept_closed_plans = tx.keeps_rule(
      "a plan can't change once it's cancelled or its year is over",
      rules.closed_plans_are_untouched(before, after, tx.now),
    )
    proved require kept_closed_plans

    kept_plans_in_reach = tx.keeps_rule(
      "a plan is for this year or next, and for a room that's in use",
      rules.plans_are_in_reach(before, after, tx.now),
    )
    proved require kept_plans_in_reach

    kept_plan_record = tx.keeps_rule(
      "a plan is never deleted or moved, and says who really last changed it, and when",
      rules.plan_changes_are_signed(before, after, tx.user_id, tx.now),
    )
    proved require kept_plan_record

    // plans.stet proves this of its own mutations. The check is for any that's added later.
    tx.guard_rule(
      "nobody books light that the room can't afford",
      rules.bookings_are_affordable(before, after, tx.now),
    )

    if not is_conservator { limits.guard(before, after, edit tx) }
  }

  // This is also tested on all the rows that a new release starts with.
  fn invariants(before: State, after: State, edit checks: saved_state.Checks) {
    kept_rooms = checks.keeps_rule(
      "a sheet's room exists, and no room is deleted",
      rules.rooms_exist(before, after),
    )
    proved require kept_rooms

    kept_seasons = checks.keeps_rule(
      "a season lies within its own year",
      rules.seasons_are_in_their_years(before, after),
    )
    proved require kept_seasons
  }
}
