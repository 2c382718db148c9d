// Joining, signing in, and a user's own account.
import calls
import error
import unicode
import server/backend { Password, Session, User }
import ../share/joining { anyone_may_join }
import ./access
import ./account_mail
import ./state { database, State }

pub type UserName = state.UserName

pub fn name_of(db: State, user_id: Str) -> Text { db.names.get(user_id) else "" }

// The calendar shows nothing of a dealer but their name, so no two may have the same key. Capitals,
// the amount of space and invisible characters make no difference to it.
pub fn key_of(name: Str) -> Text {
  var visible = ""
  for char in name.chars {
    if not unicode.is_default_ignorable(char) { visible.push_char(char) }
  }

  unicode.name_key(unicode.words(visible).join(" "))
}

pub fn is_name_taken(db: State, name: Str, by_other_than: Str) -> Bool {
  key = key_of(name)
  db.names.all().to_list().any(((id, other)) => id != by_other_than and key_of(other) == key)
}

pub data Me { name: Text, is_coordinator: Bool }

export query me(user: User, db: State) -> Me {
  Me { name: name_of(db, user.id), is_coordinator: access.is_coordinator(user) }
}

// The page calls this twice: the first call mails a code, and the second brings it. Without that, a
// stranger could take someone's address, and be given their records by staff who go by it. The
// function that's passed last runs in the transaction that adds the user. It can refuse them or
// save rows.
export mutation join(
  edit session: Session,
  name: UserName,
  email: Text,
  password: Password,
  code: Text?,
) by anyone {
  safe to repeat

  if not anyone_may_join { fail calls.forbidden("You need an invitation to join.") }
  account_mail.check_can_send()
  backend.sign_up_with_code(edit session, email, password, code, database, (draft, user) => {
    if is_name_taken(draft.state, name, by_other_than: user.id) {
      fail error.bad_request("Someone else already has that name.")
    }

    draft.state.names.insert(user.id, name)
  })
}

export mutation sign_in(edit session: Session, email: Text, password: Password) by anyone {
  safe to repeat

  backend.sign_in(edit session, email, password, database)
}

export mutation change_password(
  edit session: Session,
  user: User,
  old_password: Password,
  new_password: Password,
) {
  backend.change_password(edit session, user, old_password, new_password, database, (_, _) => {})
}
