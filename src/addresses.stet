// Email addresses, which are how a class knows its members.
import calls
import smtp
import unicode
import server/account

// Folding would turn these into ASCII, so that a stranger's address could pass for a member's.
const lookalikes = ["\u{17f}", "\u{37e}", "\u{1fef}", "\u{212a}"]

// Two addresses have the same key if signing in takes them for the same.
pub fn key_of(address: Str) -> Text {
  typed = unicode.trim(address)
  if lookalikes.any(sign => typed.contains(sign)) { return typed.lower_ascii() }

  // Folding would turn this into σ, which makes it someone else's domain.
  if domain_of(typed).contains("ς") { return typed.lower_ascii() }
  unicode.nfc(unicode.fold_simple(unicode.nfc(typed)))
}

fn domain_of(address: Str) -> Str { address.cut('@').1 else "" }

// Where mail to a key is sent, which is the same for a@école.fr and a@xn--cole-9oa.fr. It's the key
// itself if that can't be written in ASCII.
pub fn mailbox_of(key: Str) -> Text {
  if key.bytes.is_ascii() { return key }
  address = smtp.Address.parse_international(key) else return key
  sent_to = address.with_ascii_domain()
  if sent_to.as_str().bytes.is_ascii() { sent_to.as_str().lower_ascii() } else { key }
}

// Chromium's form turns these into ss and σ, and so has someone join at another domain.
const rewritten = ["ß", "ẞ", "ς"]

type Fault = malformed | non_ascii_name | uncertain_domain

table Fault.words(self, is_plural: Bool) -> Str {
  :malformed        | false => "isn't an email address"
  :malformed        | true  => "aren't email addresses"
  :non_ascii_name   | _     => "can't have an accent, a curly quote or the like before the @"
  :uncertain_domain | _     => "can't be matched to an account for certain, because of a character after the @"
}

fn fault_of(typed: Str) -> Fault? {
  if not account.is_email(typed) { return :malformed }

  // The form for joining wouldn't take it.
  if not typed.cut('@').0.bytes.is_ascii() { return :non_ascii_name }

  mailbox = mailbox_of(key_of(typed))
  is_certain = mailbox.bytes.is_ascii() and not rewritten.any(letter => typed.contains(letter))
  if not is_certain { return :uncertain_domain }
  none
}

// Returns the key of each address in a paste, or else refuses all of it.
pub fn read_pasted(pasted: Str) -> List<Text> {
  var keys = List<Text>(), refused = Map<Fault, Set<Text>>()
  for piece in pasted.replace("\r", ",").replace("\n", ",").replace(";", ",").split(',') {
    typed = unicode.trim(piece)
    if typed.is_blank() { continue }
    if fault_of(typed) is some(fault) {
      refused.get_or_insert(fault, Set()).add("“{typed}”")
    } else {
      keys.push(key_of(typed))
    }
  }

  if refused.is_empty() { return keys }
  reasons = refused.map((fault, named) => "{named.keys().join(", ")} {fault.words(named.size > 1)}")
  fail calls.invalid("Nobody was added, since {reasons.join(", and ")}.")
}
