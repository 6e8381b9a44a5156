// Joining, signing in, and a user's own account.
import calls
import server/backend { Password, Session, User }
import ../share/joining { anyone_may_join }
import ./access
import ./account_mail
import ./addresses
import ./roles { Role }
import ./state { database, State }

pub type UserName = state.UserName

pub fn name_of(db: State, user_id: Str) -> Text { db.names.get(user_id) else "" }

// Returns none if the member who is listed by this spelling has no account yet.
pub fn name_at(db: State, spelling: Str) -> Text? { name_of(db, try db.accounts.get(spelling)) }

pub data Profile { name: Text, role: Role, is_examiner: Bool }

export query me(user: User, db: State) -> Profile {
  Profile {
    name: name_of(db, user.id),
    role: roles.with_rank(user.role),
    is_examiner: access.reader(user).is_examiner(),
  }
}

// The page calls this twice: the first call mails a code, and the second brings it. Without that, a
// stranger could take someone's address, and be given their records by staff who go by it. The
// function that's passed last runs in the transaction that adds the user. It can refuse them or
// save rows.
export mutation join(
  edit session: Session,
  name: UserName,
  email: Text,
  password: Password,
  code: Text?,
) by anyone {
  safe to repeat

  if not anyone_may_join { fail calls.forbidden("You need an invitation to join.") }
  account_mail.check_can_send()
  backend.sign_up_with_code(edit session, email, password, code, database, (draft, user) => {
    draft.state.names.insert(user.id, name)
    addresses.record_account(edit draft.state, user.id, user.name)
  })
}

export mutation sign_in(edit session: Session, email: Text, password: Password) by anyone {
  safe to repeat

  name = addresses.sign_in_name(database.state(), database.members(), email)
  backend.sign_in(edit session, name, password, database)
}

export mutation change_password(
  edit session: Session,
  user: User,
  old_password: Password,
  new_password: Password,
) {
  backend.change_password(edit session, user, old_password, new_password, database, (_, _) => {})
}
