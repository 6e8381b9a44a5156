// Mends the classes that were saved before spellings were matched. Those list each member by her
// key, whatever her account's is, so the two may not meet in `State.accounts`. Nothing is rewritten
// on opening such data, since a closed exam has to keep its rows.
import ./addresses { has_mailbox, Key, Mailbox, mailbox_of, Spelling }
import ./state { State }

// The accented spellings by which classes list a mailbox. A new account has to be found by these
// too.
pub fn listed_spellings(db: State, mailbox: Str) -> List<Spelling> {
  listed = db.classes.all_with_key(it => it.accented, mailbox).values().flat_map(it => it.members)
  listed.filter(spelling => mailbox_of(spelling) == mailbox)
}

// Leaves out each member who shows no account and is being pasted again, so that the paste can list
// her by a spelling that her account has.
pub fn without_unmatched(db: State, members: [Spelling], keys: [Key]) -> List<Spelling> {
  claim every mailbox: Mailbox {
    (has_mailbox(result, mailbox) or has_mailbox(keys, mailbox))
      == (has_mailbox(members, mailbox) or has_mailbox(keys, mailbox))
  }

  claim every spelling in members { result.has(spelling) or db.accounts.row(spelling) is none }

  pasted = Set.of(keys.map(key => mailbox_of(key)))
  members.filter(it => db.accounts.has(it) or not pasted.has(mailbox_of(it)))
}
