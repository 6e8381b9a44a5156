// Email addresses, which are how a class knows its members.
import calls
import unicode
import server/account

// Signing in ignores case in the same way.
pub fn key_of(address: Str) -> Text { unicode.fold_simple(unicode.trim(address)) }

// Returns the key of each address in a paste, or else refuses all of it.
pub fn read_pasted(pasted: Str) -> List<Text> {
  var keys = List<Text>(), unreadable = Set<Text>()
  for piece in pasted.replace("\r", ",").replace("\n", ",").replace(";", ",").split(',') {
    typed = unicode.trim(piece)
    if account.is_email(typed) {
      keys.push(key_of(typed))
    } else if not typed.is_blank() {
      unreadable.add("“{typed}”")
    }
  }

  if unreadable.is_empty() { return keys }
  fault = if unreadable.size == 1 { "isn't an email address" } else { "aren't email addresses" }
  fail calls.invalid("Nobody was added, since {unreadable.keys().join(", ")} {fault}.")
}
