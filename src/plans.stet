// Listing a room's bookings and rests, and the conservator's changes to them.
import calls { Edit, Seen }
import time { Date }
import server/backend { Now, Staff, Tx }
import ../share/budget { Budget }
import ../share/schedule { Schedule }
import ./access
import ./account
import ./audit
import ./ledger
import ./ledger/held_light
import ./ledger/logbook { Day }
import ./plan { Plan, PlanDetails }
import ./register { Version }
import ./state { State }

// `name` is that of whoever last changed it.
pub data ShownPlan {
  key id: Text,
  revision: Int,
  details: PlanDetails,
  is_cancelled: Bool,
  awaits_sheet: Bool,
  name: Text,
  changed_at: Moment,
}

// A room's plans for one year, by first day and then oldest first. `days` are those that have a
// sheet.
pub fn listed(db: State, room_id: Str, year: Int, days: [Day], today: Date) -> List<ShownPlan> {
  db.plans
    .all_with_key(it => it.room_year, (room_id, year))
    .to_list()
    .map(((id, saved)) => ShownPlan {
      id,
      revision: saved.revision,
      details: saved.details,
      is_cancelled: saved.is_cancelled,
      awaits_sheet: not saved.is_cancelled
        and held_light.awaits_sheet(saved.details.schedule, days, today),
      name: account.name_of(db, saved.changed_by),
      changed_at: saved.changed_at,
    })
    .sorted_by(it => it.details.schedule.first_day)
}

// This year's budget as it is, and as it would be.
pub data Preview { before: Budget, after: Budget }

// `id` is that of the plan that's being changed, or "" for a new one.
export query preview(
  _: Staff,
  db: State,
  now: Now,
  room_id: Text,
  id: Text,
  schedule: Schedule,
) -> Preview {
  (room, today) = (access.room(db, room_id), db.today(now))
  var trial = copy db

  // allow(lost-edit): This copy is only for adding up.
  trial.plans.put(id, Plan {
    room_id,
    details: PlanDetails { title: "Preview", schedule },
    is_cancelled: false,
    revision: 0,
    changed_by: "",
    changed_at: now,
  })

  Preview {
    before: ledger.budget_of(db, room_id, room, today.year, today),
    after: ledger.budget_of(trial, room_id, room, today.year, today),
  }
}

export mutation make(
  _: Staff,
  edit db: State,
  edit tx: Tx,
  room_id: Text,
  details: PlanDetails,
) -> Text {
  claim if succeeds {
    (old db).plans.row(result) is none and has_saved(db, old db, result, room_id, details, false)
  }

  claim if succeeds {
    is_affordable(old db, db, room_id, details, (old db).today((old tx).now))
  }

  today = db.today(tx.now)
  check_room(db, room_id)
  check_year(details, today)
  id = tx.new_id()
  if db.plans.has(id) { panic("a new id isn't in use") }
  save_if_affordable(edit db, tx, id, room_id, details, today)
  id
}

// The Edit lets the form show someone else's change. `seen` also catches one that has been undone.
export mutation change(
  _: Staff,
  edit db: State,
  edit tx: Tx,
  seen: Seen<Version>,
  change: Edit<PlanDetails>,
) -> PlanDetails {
  spec id = seen.value.id
  claim if succeeds { may_change(old db, seen.value, (old db).today((old tx).now)) }
  claim if succeeds and (old db).plans.row(id) is some(previous) {
    has_saved(db, old db, id, previous.room_id, result, false)
      and is_affordable(old db, db, previous.room_id, result, (old db).today((old tx).now))
  }

  today = db.today(tx.now)
  saved = plan_as_seen(db, seen, today)
  details = change.over(saved.details)
  check_year(details, today)
  save_if_affordable(edit db, tx, seen.value.id, saved.room_id, details, today)
  details
}

export mutation cancel(_: Staff, edit db: State, edit tx: Tx, seen: Seen<Version>) {
  spec id = seen.value.id
  claim succeeds == may_change(old db, seen.value, (old db).today((old tx).now))
  claim if succeeds and (old db).plans.row(id) is some(previous) {
    has_saved(db, old db, id, previous.room_id, previous.details, true)
  }

  saved = plan_as_seen(db, seen, db.today(tx.now))
  save(edit db, tx, seen.value.id, saved.room_id, saved.details, is_cancelled: true)
}

// This saves the plan and then adds up its year. If that fails, the store undoes the change.
fn save_if_affordable(
  edit db: State,
  tx: Tx,
  id: Str,
  room_id: Str,
  details: PlanDetails,
  today: Date,
) {
  claim if (old db).rooms.row(room_id) is not none {
    has_saved(db, old db, id, room_id, details, false)
      and succeeds == is_affordable(old db, db, room_id, details, today)
  }

  (room, year) = (access.room(db, room_id), details.schedule.year())
  before = ledger.budget_of(db, room_id, room, year, today)
  save(edit db, tx, id, room_id, details, is_cancelled: false)
  if details.schedule.booking is none { return }
  after = ledger.budget_of(db, room_id, room, year, today)
  if after.committed() > before.committed() and after.shortfall() > 0 {
    over = after.shortfall().with_noun("lux-hour", "lux-hours")
    fail calls.invalid("That would leave this room {over} over its allowance for {year}.")
  }
}

fn save(edit db: State, tx: Tx, id: Str, room_id: Str, details: PlanDetails, is_cancelled: Bool) {
  db.plans.put(id, Plan {
    room_id,
    details,
    is_cancelled,
    revision: (db.plans.get(id)?.revision else 0) + 1,
    changed_by: tx.user_id,
    changed_at: tx.now,
  })
}

fn plan_as_seen(db: State, seen: Seen<Version>, today: Date) -> Plan {
  id = seen.value.id
  saved = access.plan(db, id)
  if saved.is_cancelled { fail calls.forbidden("This plan has been cancelled.") }
  if saved.details.schedule.year() < today.year {
    fail calls.forbidden("This plan's year is over.")
  }

  check_room(db, saved.room_id)
  seen.check_unchanged(
    Version { id, revision: saved.revision },
    message: "That plan has changed since you saw it. Please look again.",
  )
  saved
}

fn check_room(db: State, id: Str) {
  if access.room(db, id).is_retired {
    fail calls.invalid("That room has been retired, so its plans can't be made or changed.")
  }
}

fn check_year(details: PlanDetails, today: Date) {
  if not (today.year <= details.schedule.year() <= today.year + 1) {
    fail calls.invalid("A plan has to be for this year or next year.")
  }
}

// ## For the proofs

// The plan is still as it was seen and isn't cancelled, its room is in use, and its year isn't
// over.
spec fn may_change(db: State, seen: Version, today: Date) -> Bool {
  db.plans.row(seen.id) is some(saved)
    and saved.revision == seen.revision
    and not saved.is_cancelled
    and db.rooms.row(saved.room_id)?.is_retired == false
    and saved.details.schedule.last_day.year >= today.year
}

// A rest is never refused for the light.
spec fn is_affordable(
  before: State,
  after: State,
  room_id: Str,
  details: PlanDetails,
  today: Date,
) -> Bool {
  details.schedule.booking is none
    or not audit.overbooks(before, after, room_id, details.schedule.first_day.year, today)
}

// Since `before`, this plan has been saved like this, and nothing else has changed.
spec fn has_saved(
  db: State,
  before: State,
  id: Str,
  room_id: Str,
  details: PlanDetails,
  is_cancelled: Bool,
) -> Bool {
  db.plans.row(id) is some(saved)
    and saved.room_id == room_id
    and saved.details == details
    and saved.is_cancelled == is_cancelled
    and db.plans.differs_only_at(before.plans, id)
    and identical(db, State { ..before, plans: db.plans })
}
