// Joining, signing in, and a user's own account.
import calls
import error
import server/backend { Password, Session, User }
import server/members { Members }
import server/rules
import ../share/joining { anyone_may_join }
import ./access
import ./account_mail
import ./addresses
import ./roles { Role }
import ./state { database, State }

pub type UserName = state.UserName

pub fn name_of(db: State, user_id: Str) -> Text { db.names.get(user_id) else "" }

// Returns none if the address has no account yet.
pub fn name_at(db: State, address: Str) -> Text? { name_of(db, try db.accounts.get(address)) }

// Call this once someone can sign in. They're then a member of each class that has their address,
// however it's spelled there. A member is one account, so this refuses a second for one mailbox.
pub fn record_address(edit db: State, user_id: Str, email: Str) {
  key = addresses.key_of(email)
  if db.accounts.get(db.address_for(key)) is some(holder) {
    if holder == user_id { return }
    fail error.bad_request("This address already has an account, so sign in with it instead.")
  }

  mailbox = addresses.mailbox_of(key)
  for address in [key, mailbox] + db.accented_spellings(mailbox) {
    if not db.accounts.has(address) { db.accounts.insert(address, user_id) }
  }
}

// For the first admin, and for the accounts that an earlier release made. An invitation can still
// be withdrawn, so it waits until it's accepted. They only get their own spelling, since a closed
// exam may have another as Absent beside their paper.
pub fn record_all_addresses() {
  database.change(rules.no_caller(), (db, tx) => {
    for person in tx.members.list().items {
      key = addresses.key_of(person.name)
      if not person.invited and not db.accounts.has(key) { db.accounts.insert(key, person.id) }
    }
  })
}

// Browsers differ in how they send an accented domain, and Stet's sign-in takes the two spellings
// for two names. This gives the one that has an account, or else what was typed.
pub fn known_as(db: State, people: Members, email: Str) -> Text {
  if people.by_name(email) is not none { return email }
  holder = db.accounts.get(db.address_for(addresses.key_of(email))) else return email
  people.get(holder)?.name else panic("an address is recorded for an account")
}

pub data Profile { name: Text, role: Role, is_examiner: Bool }

export query me(user: User, db: State) -> Profile {
  Profile {
    name: name_of(db, user.id),
    role: roles.with_rank(user.role),
    is_examiner: access.reader(user).is_examiner(),
  }
}

// The page calls this twice: the first call mails a code, and the second brings it. Without that, a
// stranger could take someone's address, and be given their records by staff who go by it. The
// function that's passed last runs in the transaction that adds the user. It can refuse them or
// save rows.
export mutation join(
  edit session: Session,
  name: UserName,
  email: Text,
  password: Password,
  code: Text?,
) by anyone {
  safe to repeat

  if not anyone_may_join { fail calls.forbidden("You need an invitation to join.") }
  account_mail.check_can_send()
  backend.sign_up_with_code(edit session, email, password, code, database, (draft, user) => {
    draft.state.names.insert(user.id, name)
    record_address(edit draft.state, user.id, user.name)
  })
}

export mutation sign_in(edit session: Session, email: Text, password: Password) by anyone {
  safe to repeat

  name = known_as(database.state(), database.members(), email)
  backend.sign_in(edit session, name, password, database)
}

export mutation change_password(
  edit session: Session,
  user: User,
  old_password: Password,
  new_password: Password,
) {
  backend.change_password(edit session, user, old_password, new_password, database, (_, _) => {})
}
