// Email addresses, which are how a class knows its members. Browsers send an accented domain either
// as it was typed or in its xn-- form, and both have to be one member with one account.
//
// An address has four shapes:
//
//     typed     Zoe@École.fr         What came from a form or a paste.
//     key       zoe@école.fr         The same with its case folded, as signing in does.
//     mailbox   zoe@xn--cole-9oa.fr  Where mail to the key goes. One mailbox is one person.
//     spelling  a key or a mailbox   What a class lists, and what her account is found by.
//
// This is what's saved:
//
//     Stet's sign-in       Typed. It takes two spellings for two names, hence `sign_in_name`.
//     Paper.student_email  Typed, as she joined. It's only shown, and never compared.
//     State.accounts       A row for each spelling of an account: its key and its mailbox. So a
//                          member's account takes one lookup, which is all that the claims need.
//     Class.members        One spelling for each mailbox, from `spelling_for`. For someone with no
//                          account that's the mailbox, which hers will have however she types it.
//     State.closed_lists   The same spellings, as they stood. They're never rewritten.
//
// So she's a member just if a spelling in `Class.members` leads to her in `State.accounts`. A call
// or a reply says `email` for any of the shapes. earlier_addresses.stet has what older data needs.
import calls
import error
import smtp
import unicode
import server/account
import server/members { Members }
import server/rules
import ./earlier_addresses
import ./state { database, State }

// The saved types, their indexes and `mailbox_of` don't use these names, since Stet takes any edit
// to those for a new saved format.
pub type Key = Text
pub type Mailbox = Text
pub type Spelling = Text

// ## Keys and mailboxes

// Two addresses have the same key if signing in takes them for the same, except that only ASCII is
// folded in one that would otherwise become someone else's.
pub fn key_of(typed: Str) -> Key {
  trimmed = unicode.trim(typed)
  if folds_into_another(trimmed) { return trimmed.lower_ascii() }
  unicode.nfc(unicode.fold_simple(unicode.nfc(trimmed)))
}

fn folds_into_another(typed: Str) -> Bool {
  domain = typed.cut('@').1 else ""
  ascii_lookalikes.any(sign => typed.contains(sign)) or domain.contains(final_sigma)
}

// Folding would turn these into ASCII, so that a stranger's address could pass for a member's.
const ascii_lookalikes = ["\u{17f}", "\u{37e}", "\u{1fef}", "\u{212a}"]

// A domain with ς isn't the one with σ, though both folding and Chromium's form turn it into that.
const final_sigma = "ς"

// Someone who types one of these in Chromium joins at another domain, with ss or σ in its place.
const rewritten_by_chromium = ["ß", "ẞ", final_sigma]

// Where mail to a key is sent, which is the same for a@école.fr and a@xn--cole-9oa.fr. It's the key
// itself if that can't be written in ASCII.
pub fn mailbox_of(key: Str) -> Text {
  if key.bytes.is_ascii() { return key }
  address = smtp.Address.parse_international(key) else return key
  sent_to = address.with_ascii_domain()
  if sent_to.as_str().bytes.is_ascii() { sent_to.as_str().lower_ascii() } else { key }
}

// Whether whoever types this to join is sure to get the mailbox that we work out for it.
fn has_certain_mailbox(typed: Str) -> Bool {
  mailbox_of(key_of(typed)).bytes.is_ascii()
    and not rewritten_by_chromium.any(letter => typed.contains(letter))
}

// ## Accounts

// The spelling by which a key's account is found, or will be once someone joins with it.
fn spelling_for(db: State, key: Str) -> Spelling {
  claim mailbox_of(result) == mailbox_of(key)
  claim every spelling: Spelling {
    if db.accounts.row(spelling) is not none and mailbox_of(spelling) == mailbox_of(key) {
      db.accounts.row(result) is not none
    }
  }

  if db.accounts.has(key) { return key }
  mailbox = mailbox_of(key)
  db.accounts.all_with_key(it => it.mailbox, mailbox).keys().first() else mailbox
}

// Call this once someone can sign in. They're then a member of each class that has their address,
// however it's spelled there. A member is one account, so this refuses a second for one mailbox.
pub fn record_account(edit db: State, user_id: Str, typed: Str) {
  key = key_of(typed)
  if db.accounts.get(spelling_for(db, key)) is some(holder) {
    if holder == user_id { return }
    fail error.bad_request("This address already has an account, so sign in with it instead.")
  }

  mailbox = mailbox_of(key)
  for spelling in [key, mailbox] + earlier_addresses.listed_spellings(db, mailbox) {
    if not db.accounts.has(spelling) { db.accounts.insert(spelling, user_id) }
  }
}

// Each start records the accounts that `record_account` never saw: an admin who came from
// ADMIN_EMAIL, and any from a release that had no classes. They only get their key, since a closed
// exam may have another spelling as Absent beside their paper. An invitation can still be
// withdrawn, so it waits until it's accepted.
pub fn record_missing_accounts() {
  database.change(rules.no_caller(), (db, tx) => {
    for person in tx.members.list().items {
      key = key_of(person.name)
      if not person.invited and not db.accounts.has(key) { db.accounts.insert(key, person.id) }
    }
  })
}

// Stet's sign-in takes two spellings of a mailbox for two names. This gives the one that has an
// account, or else what was typed.
pub fn sign_in_name(db: State, people: Members, typed: Str) -> Text {
  if people.by_name(typed) is not none { return typed }
  holder = db.accounts.get(spelling_for(db, key_of(typed))) else return typed
  people.get(holder)?.name else panic("an address is recorded for an account")
}

// ## Pastes

type Fault = malformed | non_ascii_name | uncertain_domain

table Fault.words(self, is_plural: Bool) -> Str {
  :malformed        | false => "isn't an email address"
  :malformed        | true  => "aren't email addresses"
  :non_ascii_name   | _     => "can't have an accent, a curly quote or the like before the @"
  :uncertain_domain | _     => "can't be matched to an account for certain, because of a character after the @"
}

fn fault_of(typed: Str) -> Fault? {
  if not account.is_email(typed) { return :malformed }

  // The form for joining wouldn't take it.
  if not typed.cut('@').0.bytes.is_ascii() { return :non_ascii_name }

  if not has_certain_mailbox(typed) { return :uncertain_domain }
  none
}

// Returns the key of each address in a paste, or else refuses all of it.
pub fn read_pasted(pasted: Str) -> List<Key> {
  var keys = List<Key>(), refused = Map<Fault, Set<Text>>()
  for piece in pasted.replace("\r", ",").replace("\n", ",").replace(";", ",").split(',') {
    typed = unicode.trim(piece)
    if typed.is_blank() { continue }
    if fault_of(typed) is some(fault) {
      refused.get_or_insert(fault, Set()).add("“{typed}”")
    } else {
      keys.push(key_of(typed))
    }
  }

  if refused.is_empty() { return keys }
  reasons = refused.map((fault, named) => "{named.keys().join(", ")} {fault.words(named.size > 1)}")
  fail calls.invalid("Nobody was added, since {reasons.join(", and ")}.")
}

// A class's members, with one more for each key whose mailbox is new to it.
pub fn with_pasted(db: State, members: [Spelling], keys: [Key]) -> List<Spelling> {
  claim every mailbox: Mailbox {
    has_mailbox(result, mailbox) == (has_mailbox(members, mailbox) or has_mailbox(keys, mailbox))
  }

  claim every spelling in members { result.has(spelling) or db.accounts.row(spelling) is none }

  kept = earlier_addresses.without_unmatched(db, members, keys)
  var everyone = kept, known = Set.of(kept.map(spelling => mailbox_of(spelling)))
  for done, key in keys {
    invariant every mailbox: Mailbox { known.has(mailbox) == has_mailbox(everyone, mailbox) }
    invariant every mailbox: Mailbox {
      known.has(mailbox) == (has_mailbox(kept, mailbox) or has_mailbox(keys[..done], mailbox))
    }

    if known.add(mailbox_of(key)) { everyone.push(spelling_for(db, key)) }
  }

  everyone
}

pub spec fn has_mailbox(listed: [Spelling], mailbox: Str) -> Bool {
  any spelling in listed { mailbox_of(spelling) == mailbox }
}
