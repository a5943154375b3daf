// Signing in, and a user's own account. People get theirs by invitation, in people.stet.
import calls { Edit }
import error
import server/backend { Password, Session, User }
import ./names
import ./roles
import ./state { database, State }

pub type UserName = state.UserName

pub fn name_of(db: State, user_id: Str) -> Text { db.names.get(user_id) else "" }

pub fn set_name(edit db: State, user_id: Str, name: UserName) {
  match names.for_person(db, user_id, name) {
    :unchanged => {}
    :free => db.names.put(user_id, name)
    :refused(reason) => fail error.bad_request(reason)
  }
}

pub data Me { name: UserName, is_conservator: Bool }

export query me(user: User, db: State) -> Me {
  name = db.names.get(user.id) else panic("every account is given a name")
  Me { name, is_conservator: roles.is_conservator(user.role) }
}

export mutation rename(user: User, edit db: State, change: Edit<UserName>) -> UserName {
  name = change.over(me(user, db).name)
  set_name(edit db, user.id, name)
  name
}

// No screen calls this. It only tells whoever asks to join that they can't.
// allow(unread): The parameters are those that such a request has.
export mutation join(
  edit session: Session,
  name: UserName,
  email: Text,
  password: Password,
  code: Text?,
) by anyone {
  safe to repeat

  fail calls.forbidden("You need an invitation to join.")
}

export mutation sign_in(edit session: Session, email: Text, password: Password) by anyone {
  safe to repeat

  backend.sign_in(edit session, email, password, database)
}

export mutation change_password(
  edit session: Session,
  user: User,
  old_password: Password,
  new_password: Password,
) {
  backend.change_password(edit session, user, old_password, new_password, database, (_, _) => {})
}
