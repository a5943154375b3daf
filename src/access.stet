// Who may see and do what. Everyone who is signed in may read the rooms, their plans, and the times
// and readings on the sheets. An export that's only for conservators says so by taking `Staff`.
import calls
import server/backend { User }
import server/private_rows { Private }
import ../share/report { Status, Step }
import ./plan { Plan }
import ./roles
import ./room { Room }
import ./sheet { Event, Sheet }
import ./state { State }

pub fn room(db: State, id: Str) -> Room {
  db.rooms.get(id) else fail calls.not_found("There's no such room.")
}

pub fn plan(db: State, id: Str) -> Plan {
  db.plans.get(id) else fail calls.not_found("There's no such plan.")
}

pub fn sheet(db: State, id: Str) -> Sheet {
  db.sheets.get(id) else fail calls.not_found("There's no such sheet.")
}

// Who may take each step, as NOTES.md puts it. The table below is proved to agree.
pub spec fn may_take(user: User, saved: Sheet, step: Step) -> Bool {
  is_conservator = user.role >= roles.Role.conservator.rank()
  match step {
    :hand_in => false
    :correct | :withdraw => saved.guide_id == user.id and saved.status is :waiting | :returned
    :accept => is_conservator and saved.status is :waiting | :returned
    :send_back => is_conservator and saved.status is :waiting | :accepted
  }
}

// Returns why `user` may not take this step with a sheet, or none if they may. The screens ask this
// too, so they offer only what the server would allow.
pub fn refusal(user: User, saved: Sheet, step: Step) -> Str? {
  claim (result is none) == may_take(user, saved, step)

  is_conservator = roles.is_conservator(user.role)
  step_rules(step, saved.status, is_own: saved.guide_id == user.id, is_conservator: is_conservator)
}

// The first row that matches wins.
table step_rules(step: Step, status: Status, is_own: Bool, is_conservator: Bool) -> Str? {
  :accept or :send_back | _          | _     | false => "Only a conservator can accept or return a sheet."
  :correct or :withdraw | _          | false | _     => "Only the guide who handed in this sheet can change it."
  _                     | :withdrawn | _     | _     => "This sheet has been withdrawn."
  :hand_in              | _          | _     | _     => "This sheet has already been handed in."
  :accept               | :accepted  | _     | _     => "This sheet has already been accepted."
  :send_back            | :returned  | _     | _     => "This sheet has already been returned."
  :correct or :withdraw | :accepted  | _     | _     => "This sheet has been accepted. Ask the conservator to return it first."
  _                     | _          | _     | _     => none
}

// Returns the sheet if `user` may take this step with it. Otherwise the page shows why they may
// not.
pub fn sheet_for(db: State, user: User, id: Str, step: Step) -> Sheet {
  saved = sheet(db, id)
  if refusal(user, saved, step) is some(reason) { fail calls.forbidden(reason) }
  saved
}

// An event belongs to the guide whose sheet it's about.
pub fn event(user: User, stored: Private<Event>) -> read Event? {
  from stored

  claim (result is not none)
    == (stored.owner == user.id or user.role >= roles.Role.conservator.rank())

  reader_id = if roles.is_conservator(user.role) { stored.owner } else { user.id }
  stored.read(private_rows.read_as(reader_id))
}

// The events of a sheet that this user may read, oldest first. The proof in privacy.stet can follow
// a `map` over the revisions, but not a walk of the table.
pub fn history(db: State, user: User, sheet_id: Str) -> List<Event> {
  revisions = List.filled_by(db.sheets.get(sheet_id)?.revision else 0, i => i + 1)
  revisions.map(revision => event_at(db, user, sheet_id, revision)).filter_map(found => copy found)
}

fn event_at(db: State, user: User, sheet_id: Str, revision: Int) -> Event? {
  stored = try db.history.get((sheet_id, revision))
  copy event(user, stored)
}
