// Signing in, and a user's own account. People get theirs by invitation, in people.stet.
import calls { Edit }
import error
import server/backend { Password, Session, User }
import ./name_key { name_key, refusal }
import ./roles
import ./state { database, State }

pub type UserName = state.UserName

pub fn name_of(db: State, user_id: Str) -> Text { db.names.get(user_id) else "" }

pub fn is_name_free(db: State, user_id: Str, name: Str) -> Bool {
  wanted = name_key(name)
  db.names.all().to_list().all(((id, other)) => id == user_id or name_key(other) != wanted)
}

// A sheet shows only its guide's name, so someone with another's could pass for them.
pub fn name_refusal(db: State, user_id: Str, name: Str) -> error.Sentence? {
  if refusal(name) is some(reason) { return reason }
  if is_name_free(db, user_id, name) { return none }
  "Someone else here has that name. Add an initial, to tell the two apart."
}

pub fn set_name(edit db: State, user_id: Str, name: UserName) {
  // A name that an earlier release saved can be kept, even if it couldn't be given now.
  if db.names.get(user_id) == name { return }
  if name_refusal(db, user_id, name) is some(reason) { fail error.bad_request(reason) }
  db.names.put(user_id, name)
}

pub data Me { name: UserName, is_conservator: Bool }

export query me(user: User, db: State) -> Me {
  name = db.names.get(user.id) else panic("every account is given a name")
  Me { name, is_conservator: roles.is_conservator(user.role) }
}

export mutation rename(user: User, edit db: State, change: Edit<UserName>) -> UserName {
  name = change.over(me(user, db).name)
  set_name(edit db, user.id, name)
  name
}

// No screen calls this. It only tells whoever asks to join that they can't.
// allow(unread): The parameters are those that such a request has.
export mutation join(
  edit session: Session,
  name: UserName,
  email: Text,
  password: Password,
  code: Text?,
) by anyone {
  safe to repeat

  fail calls.forbidden("You need an invitation to join.")
}

export mutation sign_in(edit session: Session, email: Text, password: Password) by anyone {
  safe to repeat

  backend.sign_in(edit session, email, password, database)
}

export mutation change_password(
  edit session: Session,
  user: User,
  old_password: Password,
  new_password: Password,
) {
  backend.change_password(edit session, user, old_password, new_password, database, (_, _) => {})
}
