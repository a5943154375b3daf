// Listing the rooms, and the conservator's changes to them.
import calls { Edit }
import time
import server/backend { Now, Staff, Tx, User }
import ../share/units { LuxHours }
import ./access
import ./audit
import ./names
import ./room { Allowance, Remark, Room, RoomDetails }
import ./state { State }

// `allowance` is this year's.
pub data ListedRoom { key id: Text, details: RoomDetails, allowance: LuxHours, is_retired: Bool }

pub fn listed(id: Str, saved: Room, this_year: Int) -> ListedRoom {
  ListedRoom {
    id,
    details: saved.details,
    allowance: saved.allowance_in(this_year),
    is_retired: saved.is_retired,
  }
}

// Gives the rooms in the order that they were added.
export query list(_: User, db: State, now: Now) -> List<ListedRoom> {
  this_year = db.today(now).year
  db.rooms.all().map(row => listed(row.key(), row.value(), this_year))
}

export mutation add(
  _: Staff,
  edit db: State,
  edit tx: Tx,
  details: RoomDetails,
  allowance: LuxHours,
) -> Text {
  id = tx.new_id()
  check_name(db, id, details.name)
  first = Allowance {
    lux_hours: allowance,
    set_on: db.today(tx.now),
    set_by: tx.user_id,
    reason: "",
  }

  db.rooms.insert(id, Room { details, allowances: [first] })
  id
}

export mutation set_details(
  _: Staff,
  edit db: State,
  id: Text,
  change: Edit<RoomDetails>,
) -> RoomDetails {
  saved = access.room(db, id)
  details = change.over(saved.details)
  check_name(db, id, details.name)
  db.rooms.put(id, Room { ..saved, details })
  details
}

// The new allowance is for the whole of this year, and for the years after it.
export mutation set_allowance(
  _: Staff,
  edit db: State,
  edit tx: Tx,
  id: Text,
  change: Edit<LuxHours>,
  reason: Remark,
) -> LuxHours {
  spec this_year = (old db).today((old tx).now).year

  // Whatever was saved before, the hours now come from the amount that's returned.
  claim if succeeds { db.rooms.row(id)?.allowance_in(this_year) == result }

  // A different amount applies from the start of this year, and to no earlier one.
  claim if succeeds
      and (old db).rooms.row(id) is some(previous)
      and result != previous.allowance_in(this_year) {
    every year: Int {
      db.rooms.row(id)?.allowance_in(year)
        == if year < this_year { previous.allowance_in(year) } else { result }
    }
  }

  var saved = access.room(db, id)
  today = db.today(tx.now)
  in_force = saved.allowance_in(today.year)
  lux_hours = change.over(in_force)
  if lux_hours == in_force { return lux_hours }
  if reason.is_blank() {
    fail calls.invalid("Say why, for the record.", field: "reason")
  }

  saved.allowances.push(Allowance { lux_hours, set_on: today, set_by: tx.user_id, reason })

  db.rooms.put(id, saved)
  lux_hours
}

export mutation set_retired(_: Staff, edit db: State, now: Now, id: Text, is_retired: Bool) {
  // Neither retiring a room nor bringing it back changes its missing days, in any year.
  spec today = (old db).today(now)
  claim audit.keeps_missing_days(old db, db, id, today)
    and audit.keeps_missing_days(db, old db, id, today)

  var saved = access.room(db, id)
  spec previous = saved
  saved.set_retired(is_retired, db.today(now))
  prove every date: time.Date {
    if date < today {
      audit.is_excused(saved, date) == audit.is_excused(previous, date)
    }
  }

  spec changed = saved
  db.rooms.put(id, saved)
  proof audit.same_missing_days(old db, db, id, previous, changed, today)
}

pub fn check_name(db: State, id: Str, name: Str) {
  if names.for_room(db, id, name) is :refused(reason) {
    fail calls.invalid(reason.text(), field: "name")
  }
}
