// Signing in, and a user's own account.
import calls { Edit }
import server/backend { Password, Session, User }
import ./access
import ./spelling { key_of }
import ./state { database, State }

pub type UserName = state.UserName

pub fn name_of(db: State, user_id: Str) -> Text { db.names.get(user_id) else "" }

// Refuses a name that someone else has, even if they've left, since their cuts are still shown
// under it. People who already share a name may keep it.
pub fn set_name(edit db: State, user_id: Str, name: UserName) {
  claim if succeeds { db.names.row(user_id) == name }
  claim if succeeds and not is_called(old db, user_id, name) {
    every other: Text { other == user_id or not is_called(db, other, name) }
  }

  claim if succeeds and (old db).names.row(user_id) != name { not spelling.has_override(name) }

  if spelling.has_override(name) and db.names.get(user_id) != name {
    fail calls.invalid(
      "That name has a hidden character that can draw its letters backward, so it could read as someone else's. Type it again without pasting.",
      field: "name",
    )
  }

  key = key_of(name)
  namesakes = db.names.all().to_list().filter(((_, theirs)) => key_of(theirs) == key)
  if not namesakes.is_empty() and not namesakes.any(((id, _)) => id == user_id) {
    fail calls.invalid("Someone else has that name. Add a surname or an initial.", field: "name")
  }

  db.names.put(user_id, name)
}

spec fn is_called(db: State, user_id: Str, name: Str) -> Bool {
  db.names.row(user_id) is some(theirs) and key_of(theirs) == key_of(name)
}

pub data Me { name: UserName, is_foreman: Bool }

export query me(user: User, db: State) -> Me {
  Me { name: db.names.get(user.id) else "Someone", is_foreman: access.is_foreman(user) }
}

// Everyone else sees this name beside the user's cuts.
export mutation rename(user: User, edit db: State, name: Edit<UserName>) -> UserName {
  chosen = name.over(db.names.get(user.id) else "Someone")
  set_name(edit db, user.id, chosen)
  chosen
}

// People only join by a foreman's invitation, which people.stet sends. The page never calls this.
// It's only here to tell anyone who does.
export mutation join(
  edit _session: Session,
  name: UserName,
  email: Text,
  password: Password,
  code: Text?,
) by anyone {
  safe to repeat

  // Without these parameters, a request would be refused for having unknown fields instead.
  _ = (name, email, password, code)
  fail calls.forbidden("You need an invitation to join.")
}

export mutation sign_in(edit session: Session, email: Text, password: Password) by anyone {
  safe to repeat

  backend.sign_in(edit session, email, password, database)
}

export mutation change_password(
  edit session: Session,
  user: User,
  old_password: Password,
  new_password: Password,
) {
  backend.change_password(edit session, user, old_password, new_password, database, (_, _) => {})
}
