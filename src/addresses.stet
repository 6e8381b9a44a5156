// Email addresses, which are how a class knows its members.
import calls
import unicode
import server/account

// Folding would turn these into ASCII, so that a stranger's address could pass for a member's.
const lookalikes = ["\u{17f}", "\u{37e}", "\u{1fef}", "\u{212a}"]

// Two addresses have the same key if signing in takes them for the same.
pub fn key_of(address: Str) -> Text {
  typed = unicode.trim(address)
  if lookalikes.any(sign => typed.contains(sign)) { return typed.lower_ascii() }
  unicode.nfc(unicode.fold_simple(unicode.nfc(typed)))
}

// Returns the key of each address in a paste, or else refuses all of it.
pub fn read_pasted(pasted: Str) -> List<Text> {
  var keys = List<Text>(), unreadable = Set<Text>()
  for piece in pasted.replace("\r", ",").replace("\n", ",").replace(";", ",").split(',') {
    typed = unicode.trim(piece)
    if account.is_email(typed) {
      keys.push(key_of(typed))
    } else if not typed.is_blank() {
      unreadable.add("“{typed}”")
    }
  }

  if unreadable.is_empty() { return keys }
  fault = if unreadable.size == 1 { "isn't an email address" } else { "aren't email addresses" }
  fail calls.invalid("Nobody was added, since {unreadable.keys().join(", ")} {fault}.")
}
