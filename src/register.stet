// Reading the sheets that have been handed in.
import calls { Seen }
import time
import server/backend { User }
import ../share/report { Report, Status, Step }
import ./access
import ./account
import ./sheet { Sheet }
import ./state { State }

// A sheet or a plan as someone saw it. Their screen may be out of date, so the page passes this
// back in place of an id, and a decision is refused if anything has happened to it since.
pub data Version { id: Text, revision: Int }

// The sheet is still as it was seen, and the user may take this step with it.
pub spec fn may_decide(db: State, user: User, seen: Version, step: Step) -> Bool {
  db.sheets.row(seen.id) is some(saved)
    and saved.revision == seen.revision
    and access.may_take(user, saved, step)
}

pub fn sheet_as_seen(db: State, user: User, seen: Seen<Version>, step: Step) -> Sheet {
  id = seen.value.id
  saved = access.sheet_for(db, user, id, step)
  seen.check_unchanged(
    Version { id, revision: saved.revision },
    message: "That sheet has changed since you saw it. Please look again.",
  )
  saved
}

// What everyone in the house may see of a sheet.
pub data ShownSheet {
  key id: Text,
  revision: Int,
  room: Text,
  guide: Text,
  report: Report,
  status: Status,
}

pub fn shown(db: State, id: Str, saved: Sheet) -> ShownSheet {
  ShownSheet {
    id,
    revision: saved.revision,
    room: db.room_of(saved).details.name,
    guide: account.name_of(db, saved.guide_id),
    report: saved.report,
    status: saved.status,
  }
}

// The waiting and accepted sheets for one room and day, oldest first.
pub fn counted_on(db: State, room_id: Str, date: time.Date) -> List<ShownSheet> {
  of_day = db.sheets.all_with_key(it => it.room_day, (room_id, date))
  of_day.map(row => shown(db, row.key(), row.value())).filter(sheet => sheet.status.counts())
}

export query on_day(_: User, db: State, room_id: Text, date: time.Date) -> List<ShownSheet> {
  counted_on(db, room_id, date)
}

// The other sheets whose times may overlap this one's.
pub fn counted_with(db: State, id: Str, saved: Sheet) -> List<ShownSheet> {
  if not saved.status.counts() { return [] }
  counted_on(db, saved.report.room_id, saved.report.date).filter(other => other.id != id)
}

pub data ShownEvent { step: Step, name: Text, at: Moment, remark: Text }

// `history` is empty for a guide who is looking at someone else's sheet. `steps` are those that
// the user may take.
pub data SheetPage {
  sheet: ShownSheet,
  usual_lux: Int,
  others: List<ShownSheet>,
  history: List<ShownEvent>,
  steps: List<Step>,
}

export query one(user: User, db: State, id: Text) -> SheetPage {
  saved = access.sheet(db, id)
  SheetPage {
    sheet: shown(db, id, saved),
    usual_lux: db.room_of(saved).details.usual_lux,
    others: counted_with(db, id, saved),
    steps: Step.all.filter(step => access.refusal(user, saved, step) is none),
    history: access.history(db, user, id).map(event => ShownEvent {
      step: event.step,
      name: account.name_of(db, event.user_id),
      at: event.at,
      remark: event.remark,
    }),
  }
}
