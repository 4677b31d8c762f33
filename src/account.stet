// Joining, signing in, and a user's own account.
import calls
import error
import server/backend { Password, Session, User }
import ../share/joining { anyone_may_join }
import ./account_mail
import ../share/names { as_read, has_layout_control, looks_blank, no_layout_controls }
import ./roles { Role }
import ./state { database, Profile, State }

pub type UserName = state.UserName

pub fn name_of(db: State, user_id: Str) -> Text { db.profiles.get(user_id)?.name else "" }

pub fn is_disabled(db: State, user_id: Str) -> Bool {
  db.profiles.get(user_id)?.is_disabled == true
}

// Fails unless this account may have the name. It may always keep the one that it has.
pub fn check_name(db: State, user_id: Str, name: Str) {
  if db.profiles.get(user_id) is some(saved) and saved.name == name { return }
  check_not_misleading(name)
  if db.is_name_taken(name, user_id) { fail bad_name("That name is taken. Try adding an initial.") }
}

// This isn't part of UserName, since such names may already be saved.
fn check_not_misleading(name: Str) {
  if looks_blank(name) { fail bad_name("Enter a name that your neighbors can see.") }
  if has_layout_control(name) { fail bad_name(no_layout_controls) }
  if as_read(name) == "you" {
    fail bad_name("“You” is what each reader is called. Choose another name.")
  }

  if name.contains("→") {
    fail bad_name("A name can't have “→”, which shows who trusts whom.")
  }
}

// The change that adds someone who's joining can't fail with `calls.invalid`.
fn bad_name(take reason: error.Sentence) -> error.Error {
  error.with_field(error.bad_request(reason), "name")
}

export query my_name(user: User, db: State) -> Text { name_of(db, user.id) }

export query is_moderator(user: User) -> Bool { user.role >= Role.moderator.rank() }
export query is_admin(user: User) -> Bool { user.role >= Role.admin.rank() }

// The page calls this twice: the first call mails a code, and the second brings it. Without that, a
// stranger could take someone's address, and be given their records by staff who go by it. The
// function that's passed last runs in the transaction that adds the user. It can refuse them or
// save rows.
export mutation join(
  edit session: Session,
  name: UserName,
  email: Text,
  password: Password,
  code: Text?,
) by anyone {
  safe to repeat

  if not anyone_may_join { fail calls.forbidden("You need an invitation to join.") }
  account_mail.check_can_send()
  check_not_misleading(name)
  backend.sign_up_with_code(edit session, email, password, code, database, (draft, _) => {
    // Before the code is checked, this would tell any visitor who lives here.
    check_name(draft.state, draft.tx.user_id, name)
    draft.state.profiles.insert(draft.tx.user_id, Profile { name })
  })
}

export mutation sign_in(edit session: Session, email: Text, password: Password) by anyone {
  safe to repeat

  backend.sign_in(edit session, email, password, database)
}

export mutation change_password(
  edit session: Session,
  user: User,
  old_password: Password,
  new_password: Password,
) {
  backend.change_password(edit session, user, old_password, new_password, database, (_, _) => {})
}
