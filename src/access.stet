// Who may see and do what. Everyone who is signed in may read the rooms, and the times and readings
// on the sheets. An export that's only for conservators says so by taking `Staff`.
import calls
import server/backend { User }
import server/private_rows { Private }
import ./roles
import ./room { Room }
import ./sheet { Event, Sheet }
import ./state { State }

pub fn room(db: State, id: Str) -> Room {
  db.rooms.get(id) else fail calls.not_found("There's no such room.")
}

pub fn sheet(db: State, id: Str) -> Sheet {
  db.sheets.get(id) else fail calls.not_found("There's no such sheet.")
}

// An event belongs to the guide whose sheet it's about.
pub fn event(user: User, stored: Private<Event>) -> read Event? {
  from stored

  claim (result is not none)
    == (stored.owner == user.id or user.role >= roles.Role.conservator.rank())

  reader_id = if roles.is_conservator(user.role) { stored.owner } else { user.id }
  stored.read(private_rows.read_as(reader_id))
}

// The events of a sheet that this user may read, oldest first.
pub fn history(db: State, user: User, sheet_id: Str) -> List<Event> {
  db.history.all().under(sheet_id).values().filter_map(stored => copy event(user, stored))
}
