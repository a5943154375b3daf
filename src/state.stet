// What the server saves, and the rules that it follows. Rows are held in memory, and each change is
// synced to a log on disk before the reply is sent.
import time
import tzdata
import server/members
import server/saved_state
import server/store
import ../share/season { Season }
import ./roles { Role }
import ./room { Room }

// A form shows the message that follows each `where`.
pub type UserName = Text
  where not it.is_blank() and it.char_count() <= 100, "Enter a name of up to 100 characters."

pub type State {
  // By user id. Show these to others, and not email addresses.
  pub names: store.Table<Text, UserName> = store.Table(),
  pub rooms: store.Table<Text, Room> = store.Table(),     // by id
  pub seasons: store.Table<Int, Season> = store.Table(),  // by year
  pub time_zone: Text = "UTC",
}

// The date by the house's own clock.
pub fn State.today(self, now: Moment) -> time.Date {
  (tzdata.load(@time_zone) else panic("only a known zone is saved")).to_local(now).date
}

pub fn State.season(self, year: time.Year) -> Season {
  @seasons.get(year) else Season.all_year(year)
}

pub State is store.Tables

pub const database = saved_state.Database<State>.new()

// Users sign in with an email address that they've shown is theirs. Their session is in a cookie.
pub const store_options: saved_state.Options = saved_state.Options {
  members: members.Options {
    token_transport: :cookie,
    names: :confirmed_emails,
    // This lets a conservator who leaves be removed by another.
    top_role: Role.conservator.rank(),
  },
}

pub State is saved_state.Stored {
  keeps_members = true
  keeps_jobs = true
  staff_role = Role.conservator.rank()  // The lowest rank for an export that takes `Staff`.

  // This runs after every change, whichever mutation, job or sign-up made it. If a rule is broken,
  // nothing is saved. Each `proved require` has `stet prove` show that no mutation breaks its rule.
  fn rules(before: State, after: State, edit tx: saved_state.Tx) {
    State { names, rooms, seasons, time_zone } = after
    is_conservator = roles.is_conservator(tx.role)

    only_own_name = names.all_changes(before.names, (member_id, _, _) => member_id == tx.user_id)
    tx.guard_rule("only a conservator can set someone else's name", only_own_name or is_conservator)

    rooms_are_guarded = rooms.all_changes(before.rooms, (_, _, _) => is_conservator)
    kept_rooms =
      tx.keeps_rule("only a conservator can change a room or its allowance", rooms_are_guarded)
    proved require kept_rooms

    calendar_is_guarded = seasons.all_changes(before.seasons, (_, _, _) => is_conservator)
      and (time_zone == before.time_zone or is_conservator)
    kept_calendar =
      tx.keeps_rule("only a conservator can change the season or the clock", calendar_is_guarded)
    proved require kept_calendar
  }
}
