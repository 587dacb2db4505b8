// Joining, signing in, and a user's own account.
import calls
import settings { Given }
import unicode
import server/backend { Password, Session, User }
import ./access
import ./invitation { Invitation }
import ./regulars
import ./state { database, State }

pub type UserName = state.UserName

export query my_name(user: User, db: State) -> Text { access.own_name(db, user) }

export query needs_invitation(_user: User?) -> Bool by anyone {
  Given<Invitation>.get().is_needed()
}

// The name that someone signs in with is also what the others see, so no two players share one.
export mutation join(
  edit session: Session,
  name: UserName,
  password: Password,
  word: Text = "",
) by anyone {
  claim before backend.sign_up { Invitation.check_word(_, word) returned _ }

  // This comes first, so that a stranger can't find out which names are taken.
  Given<Invitation>.get().check_word(word)
  trimmed = UserName.of(unicode.trim(name)) else fail calls.invalid("Enter a name.", field: "name")
  if is_reserved(trimmed) { fail calls.invalid("That name is taken.", field: "name") }

  // A page shows several spaces as one.
  if trimmed.contains("  ") {
    fail calls.invalid("Put just one space between words.", field: "name")
  }

  if mixes_alphabets(trimmed) {
    fail calls.invalid("Use one alphabet in a name.", field: "name")
  }

  backend.sign_up(edit session, trimmed, password, database, (draft, user) => {
    draft.state.names.insert(user.id, trimmed)
  })
}

// The chat calls its reader "You".
fn is_reserved(name: Str) -> Bool {
  regulars.is_regulars_name(name) or unicode.name_key(name) == "you"
}

// Many Cyrillic and Greek letters look just like Latin ones.
fn mixes_alphabets(name: Str) -> Bool {
  has_letter(name, :latin) and (has_letter(name, :cyrillic) or has_letter(name, :greek))
}

fn has_letter(name: Str, script: unicode.Script) -> Bool {
  name.chars.any(it => unicode.is_letter(it) and unicode.script(it) == script)
}

export mutation sign_in(edit session: Session, name: Text, password: Password) by anyone {
  safe to repeat

  backend.sign_in(edit session, unicode.trim(name), password, database)
}

export mutation change_password(
  edit session: Session,
  user: User,
  old_password: Password,
  new_password: Password,
) {
  backend.change_password(edit session, user, old_password, new_password, database, (_, _) => {})
}
