// People's names, who is disabled, signing in, and a user's own account.
import calls
import unicode
import server/backend { Password, Session, User }
import server/members { Members }
import ./access
import ./state { database, State }

pub type UserName = state.UserName

pub fn name_of(db: State, user_id: Str) -> Text { db.names.get(user_id) else "" }

pub fn is_disabled(accounts: Members, user_id: Str) -> Bool {
  accounts.get(user_id)?.disabled == true
}

// The calendar shows nothing of a dealer but their name, so no two may have the same key. Capitals,
// the amount of space and invisible characters make no difference to it.
pub fn key_of(name: Str) -> Text {
  var visible = ""
  for char in name.chars {
    if not unicode.is_default_ignorable(char) { visible.push_char(char) }
  }

  unicode.name_key(unicode.words(visible).join(" "))
}

pub fn is_name_taken(db: State, name: Str, by_other_than: Str) -> Bool {
  key = key_of(name)
  db.names.all().to_list().any(((id, other)) => id != by_other_than and key_of(other) == key)
}

pub data Me { name: Text, is_coordinator: Bool }

export query me(user: User, db: State) -> Me {
  Me { name: name_of(db, user.id), is_coordinator: access.is_coordinator(user) }
}

// Accounts are by invitation, so this only tells anyone who asks to join that they need one.
export mutation join(
  edit _session: Session,
  name: UserName,
  email: Text,
  password: Password,
  code: Text?,
) by anyone {
  safe to repeat

  _ = (name, email, password, code)  // A request whose fields weren't named here would get a 400.
  fail calls.forbidden("You need an invitation to join.")
}

export mutation sign_in(edit session: Session, email: Text, password: Password) by anyone {
  safe to repeat

  backend.sign_in(edit session, email, password, database)
}

export mutation change_password(
  edit session: Session,
  user: User,
  old_password: Password,
  new_password: Password,
) {
  backend.change_password(edit session, user, old_password, new_password, database, (_, _) => {})
}
