// What a guide does with a sheet.
import calls { Edit, Seen }
import time { Date }
import server/backend { Tx, User }
import ../share/report { Report }
import ./access
import ./register { Version }
import ./room { Remark }
import ./sheet { Sheet }
import ./state { State }

export mutation hand_in(
  user: User,
  edit db: State,
  edit tx: Tx,
  report: Report,
  note: Remark,
) -> Text {
  spec today = (old db).today((old tx).now)
  claim succeeds
    == ((old db).rooms.row(report.room_id)?.is_retired == false
      and today.year - 1 <= report.date.year
      and report.date <= today)
  claim if succeeds {
    (old db).sheets.row(result) is none and db.has_changed_only(old db, result, report, :waiting)
  }

  check_room(db, report.room_id)
  check_date(report.date, db.today(tx.now))
  id = tx.new_id()
  if db.sheets.has(id) { panic("a new id isn't in use") }
  sheet = Sheet { report, guide_id: user.id, status: :waiting, revision: 0 }
  db.record(tx, id, sheet, :hand_in, note)
  id
}

// A corrected sheet waits for the conservator again. The readings may be left as they were, since a
// note can be all the answer that's needed.
export mutation correct(
  user: User,
  edit db: State,
  edit tx: Tx,
  id: Text,
  change: Edit<Report>,
  note: Remark,
) -> Report {
  claim if succeeds { db.has_changed_only(old db, id, result, :waiting) }

  saved = access.sheet_for(db, user, id, :correct)
  report = change.over(saved.report)
  if report.room_id != saved.report.room_id { check_room(db, report.room_id) }
  if report.date != saved.report.date { check_date(report.date, db.today(tx.now)) }
  db.record(tx, id, Sheet { ..saved, report, status: :waiting }, :correct, note)
  report
}

export mutation withdraw(user: User, edit db: State, edit tx: Tx, seen: Seen<Version>) {
  spec id = seen.value.id
  claim succeeds == register.may_decide(old db, user, seen.value, :withdraw)
  claim if succeeds {
    db.has_changed_only(old db, id, (old db).sheets.row(id)?.report, :withdrawn)
  }

  saved = register.sheet_as_seen(db, user, seen, :withdraw)
  db.record(tx, seen.value.id, Sheet { ..saved, status: :withdrawn }, :withdraw, "")
}

fn check_room(db: State, id: Str) {
  saved = db.rooms.get(id) else fail calls.invalid("Choose a room.", field: "room_id")
  if saved.is_retired {
    fail calls.invalid("That room has been retired, so it takes no more sheets.", field: "room_id")
  }
}

fn check_date(date: Date, today: Date) {
  if date > today {
    fail calls.invalid("That day hasn't come yet.", field: "date")
  }

  // An older date is far more likely to be a slip, which would hide the light from this year.
  if date.year < today.year - 1 {
    fail calls.invalid("A sheet has to be for this year or last year.", field: "date")
  }
}
