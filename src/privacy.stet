// Proves that a guide's notes, and the reasons for returning their sheets, make no difference to
// what any query sends another guide. Nothing calls this code.
import time { Date }
import extra/data_table { Query }
import server/backend { Now, User }
import server/private_rows { Private }
import ./account
import ./board
import ./calendar
import ./register
import ./roles { Role }
import ./room_year
import ./rooms
import ./sheet { Event }
import ./sheet_list
import ./state { State }

type Outcome<T, E> = replied(T) | refused(E)

fn outcome<T, E>(ask: fn() -> T fails E) -> Outcome<T, E> {
  :replied(ask() catch refusal { return :refused(refusal) })
}

fn agree<T, E>(db: State, other: State, ask: fn(State) -> T fails E) -> ProofOnly<Bool> {
  (first, second) = (outcome(() => ask(db)), outcome(() => ask(other)))
  proof_only(identical(first, second))
}

// Replacing a step in another guide's history changes no reply or refusal. Add a line here for each
// new query that a guide can call.
pub fn others_histories_change_no_reply(
  db: State,
  user: User,
  now: Now,
  id: Text,
  date: Date,
  year: time.Year?,
  search: Query,
  key: (Text, Int),
  replacement: Event,
) -> ProofOnly<Bool> fails nothing {
  claim result

  stored = db.history.get(key) else return proof_only(true)
  if stored.owner == user.id or user.role >= Role.conservator.rank() { return proof_only(true) }
  var other = copy db

  // allow(lost-edit): This copy is only for comparing.
  other.history.put(key, Private(stored.owner, replacement))
  answers = [
    agree(db, other, it => account.me(user, it)),
    agree(db, other, it => board.today(user, it, now)),
    agree(db, other, it => calendar.of_year(user, it, now, year)),
    agree(db, other, it => register.on_day(user, it, id, date)),
    agree(db, other, it => register.one(user, it, id)),
    agree(db, other, it => room_year.get(user, it, now, id, year)),
    agree(db, other, it => rooms.list(user, it, now)),
    agree(db, other, it => sheet_list.find(user, it, search)),
  ]
  proof_only(every answer in answers { answer })
}
