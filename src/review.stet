// The conservator's decisions about sheets.
import calls { Seen }
import time
import server/backend { Now, Staff, Tx, User }
import server/private_rows { Private }
import ../share/light { brightest, Spell }
import ./access
import ./audit
import ./ledger
import ./register { ShownSheet, Version }
import ./room { Remark }
import ./sheet { Event, Sheet }
import ./state { State }
import ./timetable { DayBooking, Timetable }

// `adds` is the light that accepting it would add to what's been used, in lux-minutes. `notes` are
// the guide's, since it was last returned. It `breaks_rest` if it lets in light on a rest day,
// outside the booked times. `dimmer_than` are the bookings that it falls far short of.
pub data WaitingSheet {
  sheet: ShownSheet,
  usual_lux: Int,
  others: List<ShownSheet>,
  is_for_earlier_year: Bool,
  is_overspent: Bool,
  breaks_rest: Bool,
  dimmer_than: List<DayBooking>,
  adds: Int,
  notes: List<Text>,
}

pub data Pile { count: Int, oldest: List<WaitingSheet> }

const most_shown = 60

export query waiting_count(_: Staff, db: State) -> Int {
  db.sheets.all_by(it => it.waiting).count()
}

export query pile(conservator: Staff, db: State, now: Now) -> Pile {
  user = User.of_staff(conservator)
  oldest = db.sheets.all_by(it => it.waiting).limit(most_shown).to_list()
  today = db.today(now)
  overspent = overspent_rooms(db, today)
  Pile {
    count: db.sheets.all_by(it => it.waiting).count(),
    oldest: oldest.map(((id, saved)) => waiting_sheet(db, user, id, saved, today, overspent)),
  }
}

// The ids of the rooms that are over this year's allowance, counting the sheets that wait.
fn overspent_rooms(db: State, today: time.Date) -> List<Text> {
  db.rooms.all().to_list().filter_map(((id, room)) => {
    if ledger.budget_of(db, id, room, today.year, today).figures().left < 0 {
      copy id
    } else {
      none
    }
  })
}

fn waiting_sheet(
  db: State,
  user: User,
  id: Str,
  saved: Sheet,
  today: time.Date,
  overspent: [Text],
) -> WaitingSheet {
  (date, spells) = (saved.report.date, saved.report.spells())
  timetable = Timetable.of(db, saved.report.room_id, date.year)
  bookings = timetable.bookings_on(date)
  others = register.counted_with(db, id, saved)
  accepted = others.filter(it => it.status is :accepted).flat_map(it => it.report.spells())
  history = access.history(db, user, id)
  unread = history[(history.find_last_where(it => it.step is :send_back) else -1) + 1..]
  WaitingSheet {
    sheet: register.shown(db, id, saved),
    usual_lux: db.room_of(saved).details.usual_lux,
    others,
    is_for_earlier_year: date.year < today.year,
    is_overspent: overspent.has(saved.report.room_id),
    breaks_rest: timetable.is_rest_day(date)
      and light.beyond(spells, bookings.map(it => it.spell)).minutes > 0,
    dimmer_than: dimmer_than(spells, bookings),
    adds: light.dose(accepted + spells) - light.dose(accepted),
    notes: unread.filter(it => not it.remark.is_blank()).map(it => Text(it.remark)),
  }
}

// The bookings that are over twice as bright as a sheet, at some minute that both cover. The sheet
// frees the light that they held there, whatever it reads.
fn dimmer_than(spells: [Spell], bookings: [DayBooking]) -> List<DayBooking> {
  claim every booking: DayBooking {
    result.has(booking)
      == (bookings.has(booking) and any minute in booking.spell.from..booking.spell.to {
        0 < brightest(spells, minute) * 2 < booking.spell.lux
      })
  }

  counted = light.merged(spells)
  bookings.filter(
    booking => counted.any(it => it.overlaps(booking.spell) and it.lux * 2 < booking.spell.lux)
  )
}

export mutation accept(conservator: Staff, edit db: State, edit tx: Tx, seen: Seen<Version>) {
  spec id = seen.value.id
  claim succeeds == register.may_decide(old db, User.of_staff(conservator), seen.value, :accept)
  claim if succeeds {
    db.has_changed_only(old db, id, (old db).sheets.row(id)?.report, :accepted)
  }

  saved = register.sheet_as_seen(db, User.of_staff(conservator), seen, :accept)
  db.record(tx, seen.value.id, Sheet { ..saved, status: :accepted }, :accept, "")
}

// If any of them has changed, none is accepted. Returns how many there were.
export mutation accept_all(
  conservator: Staff,
  edit db: State,
  edit tx: Tx,
  seen: Seen<List<Version>>,
) -> Int {
  // It accepts just the sheets that were listed, and each only as it was seen.
  claim if succeeds {
    every version in seen.value {
      (old db).sheets.row(version.id)?.revision == version.revision
        and db.sheets.row(version.id)?.status == :accepted
    }
  }

  claim every id: Text {
    seen.value.any(it => it.id == id) or identical(db.sheets.row(id), (old db).sheets.row(id))
  }

  for done, version in seen.value {
    invariant every earlier in seen.value[..done] {
      (old db).sheets.row(earlier.id)?.revision == earlier.revision
        and db.sheets.row(earlier.id)?.status == :accepted
    }

    // A sheet that's listed twice is refused the second time, so none takes more than one step.
    invariant every id: Text {
      identical(db.sheets.row(id), (old db).sheets.row(id))
        or is_just_accepted((old db).sheets.row(id), db.sheets.row(id))
    }

    // Each new event is the acceptance of one of those.
    invariant every key: (Text, Int) {
      identical(db.history.row(key), (old db).history.row(key))
        or db.sheets.row(key.0) is some(sheet)
          and key.1 == sheet.revision
          and is_just_accepted((old db).sheets.row(key.0), sheet)
          and identical(
            db.history.row(key),
            some(Private(sheet.guide_id, Event {
              step: :accept,
              user_id: tx.user_id,
              at: tx.now,
              remark: "",
            })),
          )
    }

    // The history only grows, so a step that's new here was new when this change began.
    invariant every key: (Text, Int) {
      if (old db).history.row(key) is not none { db.history.row(key) is not none }
    }

    accept(conservator, edit db, edit tx, Seen.of(version))
  }

  seen.value.size
}

spec fn is_just_accepted(before: Sheet?, after: Sheet?) -> Bool {
  (some(previous), some(sheet)) = (before, after) else return false
  previous.status is :waiting | :returned
    and sheet.status is :accepted
    and sheet.revision == previous.revision + 1
    and sheet.guide_id == previous.guide_id
    and sheet.report == previous.report
}

// An accepted sheet can be returned too, since a mistake may only be noticed later.
export mutation send_back(
  conservator: Staff,
  edit db: State,
  edit tx: Tx,
  seen: Seen<Version>,
  reason: Remark,
) {
  spec id = seen.value.id
  claim succeeds
    == (not reason.is_blank()
      and register.may_decide(old db, User.of_staff(conservator), seen.value, :send_back))
  claim if succeeds {
    db.has_changed_only(old db, id, (old db).sheets.row(id)?.report, :returned)
  }

  // Returning a sheet never takes a day off a missing list.
  claim every room_id: Text {
    every today: time.Date { audit.keeps_missing_days(old db, db, room_id, today) }
  }

  if reason.is_blank() {
    fail calls.invalid("Tell the guide what to put right.", field: "reason")
  }

  saved = register.sheet_as_seen(db, User.of_staff(conservator), seen, :send_back)
  db.record(tx, seen.value.id, Sheet { ..saved, status: :returned }, :send_back, reason)
  proof audit.returning_keeps_missing_days(old db, db, id)
}
