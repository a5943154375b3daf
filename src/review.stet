// The conservator's decisions about sheets.
import calls { Seen }
import server/backend { Staff, Tx, User }
import ./register { Version }
import ./room { Remark }
import ./sheet { Sheet }
import ./state { State }

export mutation accept(conservator: Staff, edit db: State, edit tx: Tx, seen: Seen<Version>) {
  saved = register.sheet_as_seen(db, User.of_staff(conservator), seen, :accept)
  db.record(tx, seen.value.id, Sheet { ..saved, status: :accepted }, :accept, "")
}

// An accepted sheet can be returned too, since a mistake may only be noticed later.
export mutation send_back(
  conservator: Staff,
  edit db: State,
  edit tx: Tx,
  seen: Seen<Version>,
  reason: Remark,
) {
  if reason.is_blank() {
    fail calls.invalid("Tell the guide what to put right.", field: "reason")
  }

  saved = register.sheet_as_seen(db, User.of_staff(conservator), seen, :send_back)
  db.record(tx, seen.value.id, Sheet { ..saved, status: :returned }, :send_back, reason)
}
