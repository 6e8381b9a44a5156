import server/members
import server/saved_state
import ./state { database }

test "case, surrounding spaces and empty pieces are ignored" {
  expect read_pasted(
    " Ann@Example.com ,\tbo@example.com;;\r\nEva@example.com\u{a0}\rcy@example.com,\n"
  ) == ["ann@example.com", "bo@example.com", "eva@example.com", "cy@example.com"]
  expect read_pasted(each("", " \n;,")).is_empty()
}

test "a refusal names all that isn't an address, once each and as it was typed" {
  expect read_pasted("Nobody, di@example.com\na@b.org c@d.org; Nobody; e@f") fails e
    and e.message
      == "Nobody was added, since “Nobody”, “a@b.org c@d.org”, “e@f” aren't email addresses."
}

test "a refusal names the addresses that have each fault" {
  expect read_pasted("éva@example.com, Nobody") fails e
    and e.message
      == "Nobody was added, since “éva@example.com” can't have an accent, a curly quote or the like before the @, and “Nobody” isn't an email address."
}

// This is all that the HTML standard lets an email field have before the @.
const typable =
  ascii_set_where(c => c is 'a'..='z' | 'A'..='Z' | '0'..='9' or ".!#$%&'*+/=?^_`\{|}~-".has(c))

test "a paste takes a name just if the form for joining would" (drawn: Char) {
  letter = each(drawn, '\u{212a}', '\u{17f}')  // These two would be ASCII once they were folded.
  if letter is ',' | ';' | '\n' | '\r' { return }
  address = "a{letter}z@example.com"
  if address.bytes.cut_last('@').0.all(byte => typable.has(byte)) {
    expect read_pasted(address) == [address.lower_ascii()]
  } else {
    expect read_pasted(address) fails e and e.message.contains("“{address}”")
  }
}

// If they differed, one person could be taken for another, or a member be kept out.
test "two addresses have one key just if signing in takes them for the same" {
  (one, other) = each(
    ("Ann", "aNN"),
    ("É", "é"),
    ("\u{212a}", "k"),
    ("ſ", "s"),
    ("Σ", "ς"),
    ("ß", "ss"),
    ("İ", "i"),
    ("e\u{301}", "é"),
  )
  var tx = saved_state.fake_tx("", Moment.epoch())
  _ = members.add_account(edit tx, "{one}@example.com", members.no_password(), database)
  if key_of(one) == key_of(other) {
    expect members.add_account(
      edit tx,
      "{other}@example.com",
      members.no_password(),
      database,
    ) fails _
  } else {
    _ = members.add_account(edit tx, "{other}@example.com", members.no_password(), database)
  }
}
