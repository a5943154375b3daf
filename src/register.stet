// Reading the sheets that have been handed in.
import server/backend { User }
import ../share/report { Report, Status, Step }
import ./access
import ./account
import ./sheet { Sheet }
import ./state { State }

// What everyone in the house may see of a sheet.
pub data ShownSheet {
  key id: Text,
  revision: Int,
  room: Text,
  guide: Text,
  report: Report,
  status: Status,
}

pub fn shown(db: State, id: Str, saved: Sheet) -> ShownSheet {
  ShownSheet {
    id,
    revision: saved.revision,
    room: access.room(db, saved.report.room_id).details.name,
    guide: account.name_of(db, saved.guide_id),
    report: saved.report,
    status: saved.status,
  }
}

pub data ShownEvent { step: Step, name: Text, at: Moment, remark: Text }

// `history` is empty for a guide who is looking at someone else's sheet.
pub data SheetPage { sheet: ShownSheet, history: List<ShownEvent> }

export query one(user: User, db: State, id: Text) -> SheetPage {
  SheetPage {
    sheet: shown(db, id, access.sheet(db, id)),
    history: access.history(db, user, id).map(event => ShownEvent {
      step: event.step,
      name: account.name_of(db, event.user_id),
      at: event.at,
      remark: event.remark,
    }),
  }
}
