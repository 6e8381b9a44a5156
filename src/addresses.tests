import server/members
import server/private_rows { Private }
import server/saved_state
import ./classes
import ./roles { Role }
import ./sitting
import ./state { Class, database, Exam, State }
import ./helpers/samples { paper_with, squares }

test "case, surrounding spaces and empty pieces are ignored" {
  expect read_pasted(
    " Ann@Example.com ,\tbo@example.com;;\r\nEva@example.com\u{a0}\rcy@example.com,\n"
  ) == ["ann@example.com", "bo@example.com", "eva@example.com", "cy@example.com"]
  expect read_pasted(each("", " \n;,")).is_empty()
}

test "a refusal names all that isn't an address, once each and as it was typed" {
  expect read_pasted("Nobody, di@example.com\na@b.org c@d.org; Nobody; e@f") fails e
    and e.message
      == "Nobody was added, since “Nobody”, “a@b.org c@d.org”, “e@f” aren't email addresses."
}

test "a refusal names the addresses that have each fault" {
  expect read_pasted("éva@example.com, Nobody") fails e
    and e.message
      == "Nobody was added, since “éva@example.com” can't have an accent, a curly quote or the like before the @, and “Nobody” isn't an email address."
}

// This is all that the HTML standard lets an email field have before the @.
const typable =
  ascii_set_where(c => c is 'a'..='z' | 'A'..='Z' | '0'..='9' or ".!#$%&'*+/=?^_`\{|}~-".has(c))

test "a paste takes a name just if the form for joining would" (drawn: Char) {
  letter = each(drawn, '\u{212a}', '\u{17f}')  // These two would be ASCII once they were folded.
  if letter is ',' | ';' | '\n' | '\r' { return }
  address = "a{letter}z@example.com"
  if address.bytes.cut_last('@').0.all(byte => typable.has(byte)) {
    expect read_pasted(address) == [address.lower_ascii()]
  } else {
    expect read_pasted(address) fails e and e.message.contains("“{address}”")
  }
}

// If they differed, one person could be taken for another, or a member be kept out.
test "two addresses have one key just if signing in takes them for the same" {
  (one, other) = each(
    ("Ann", "aNN"),
    ("É", "é"),
    ("\u{212a}", "k"),
    ("ſ", "s"),
    ("Σ", "ς"),
    ("ß", "ss"),
    ("İ", "i"),
    ("e\u{301}", "é"),
  )
  var tx = saved_state.fake_tx("", Moment.epoch())
  _ = members.add_account(edit tx, "{one}@example.com", members.no_password(), database)
  if key_of(one) == key_of(other) {
    expect members.add_account(
      edit tx,
      "{other}@example.com",
      members.no_password(),
      database,
    ) fails _
  } else {
    _ = members.add_account(edit tx, "{other}@example.com", members.no_password(), database)
  }
}

// ## Domains

// Mail to the spellings in a row goes to one place, and no two rows share one. The ASCII spellings
// come from Python's punycode.
const domains: List<List<Text>> = [
  [
    "schule-münchen.de",
    "SCHULE-MÜNCHEN.DE",
    "schule-mu\u{308}nchen.de",
    "XN--schule-mnchen-3ob.de",
  ],
  ["schule-munchen.de"],
  ["schule-muenchen.de"],
  ["пример.рф", "xn--e1afmkfd.рф", "xn--e1afmkfd.xn--p1ai"],
  ["例え.jp", "xn--r8jz45g.jp"],
  ["straße.de", "STRAẞE.de", "xn--strae-oqa.de"],
  ["strasse.de"],
  ["οδος.gr", "xn--pxavbm.gr"],
  ["οδοσ.gr", "ΟΔΟΣ.gr", "xn--pxavbq.gr"],
  ["😀.example"],
]

// Someone who types one of these in Chromium joins at another domain, or one that we can't work
// out.
const uncertain: List<Text> = ["straße.de", "STRAẞE.de", "οδος.gr", "😀.example"]

const exam_for_9a = Exam { examiner_id: "eve", question: squares, stage: :open, class_id: "9A" }

test "whoever joins with a pasted address is that member, and nobody with another mailbox is" {
  spellings = domains.flat_map(row => copy row)
  (pasted, typed, joins_first) = (each(spellings), each(spellings), each(false, true))
  var db = State {}, tx = saved_state.fake_tx("eve", Moment.epoch(), Role.examiner.rank())
  db.classes.insert("9A", Class { examiner_id: "eve", name: "9A" })
  if joins_first { record_account(edit db, "uwe", "uwe@{typed}") }
  if uncertain.has(pasted) {
    expect classes.add_members(edit db, edit tx, "9A", "uwe@{pasted}") fails calls.CallError(e)
      and e.message.contains("“uwe@{pasted}”")
    return
  }

  classes.add_members(edit db, edit tx, "9A", "uwe@{pasted}")
  if not joins_first { record_account(edit db, "uwe", "uwe@{typed}") }
  is_same = domains.any(row => row.has(pasted) and row.has(typed))
  expect db.admits("exam", exam_for_9a, "uwe") == is_same

  if uncertain.has(typed) { return }
  classes.add_members(edit db, edit tx, "9A", "uwe@{typed}")
  expect members_of_9a(db).size == if is_same { 1 } else { 2 }
  expect db.admits("exam", exam_for_9a, "uwe")
}

// ## What an earlier release saved

const uwe_accented = "uwe@schule-münchen.de"
const uwe_in_ascii = "uwe@xn--schule-mnchen-3ob.de"

// Each address is just as it was typed. 9A has an exam that closed with these members.
fn earlier_state(listed: List<Text>, joined_as: Str? = none) -> State {
  var db = State {}
  class = Class { examiner_id: "eve", name: "9A", members: listed.sorted() }
  db.classes.insert("9A", class)
  db.closed_lists.insert("closed", class)
  db.exams.insert("closed", Exam { ..exam_for_9a, stage: :closed })
  if joined_as is some(address) { db.accounts.insert(address, "uwe") }
  db
}

fn members_of_9a(db: State) -> List<Text> { copy db.classes.get("9A")?.members else [] }

test "saved members stay and can be removed, and one who was kept out is let in by a new paste" {
  (listed, joined_as) = each((uwe_accented, uwe_in_ascii), (uwe_in_ascii, uwe_accented))
  var db = earlier_state([listed, "éva@example.com"], joined_as: joined_as)
  var tx = saved_state.fake_tx("eve", Moment.epoch(), Role.examiner.rank())
  classes.add_members(edit db, edit tx, "9A", "zoe@example.com")
  expect members_of_9a(db) == [listed, "zoe@example.com", "éva@example.com"]

  classes.remove_member(edit db, edit tx, "9A", "éva@example.com")
  if each(true, false) { classes.remove_member(edit db, edit tx, "9A", listed) }
  classes.add_members(edit db, edit tx, "9A", each(listed, joined_as))
  expect members_of_9a(db) == [joined_as, "zoe@example.com"]
  expect db.admits("next", exam_for_9a, "uwe")
}

test "a saved member who joins later is let in, whichever spellings they have" {
  var db = earlier_state([each(uwe_accented, uwe_in_ascii)])
  record_account(edit db, "uwe", each(uwe_accented, uwe_in_ascii))
  expect db.admits("next", exam_for_9a, "uwe")
}

test "a closed exam that listed both spellings keeps the one that was Absent" {
  (joined_as, unused) = each((uwe_accented, uwe_in_ascii), (uwe_in_ascii, uwe_accented))
  var db = earlier_state([joined_as, unused], joined_as: joined_as)
  var tx = saved_state.fake_tx("eve", Moment.epoch(), Role.examiner.rank())
  db.papers.insert(("closed", "uwe"), Private("uwe", paper_with("")))
  record_account(edit db, "uwe", joined_as)  // as when he resets his password
  classes.add_members(edit db, edit tx, "9A", each(joined_as, unused))
  expect members_of_9a(db) == [joined_as]
  expect db.without_paper("closed", [joined_as, unused]) == [unused]
}

test "if each spelling has an account, each signs in, and the first to be pasted is the member" {
  spellings: List<Text> = [uwe_accented, uwe_in_ascii]
  var db = earlier_state([]), tx = saved_state.fake_tx("eve", Moment.epoch(), Role.examiner.rank())
  var ids = List<Text>()
  for spelling in spellings {
    added = members.add_account(edit tx, spelling, members.no_password(), database)
    ids.push(added.to_member().id)
    db.accounts.insert(spelling, added.to_member().id)
  }

  for spelling in spellings { expect sign_in_name(db, tx.members, spelling) == spelling }

  (first, second) = each((0, 1), (1, 0))
  for at in [first, second] { classes.add_members(edit db, edit tx, "9A", spellings[at]) }
  expect members_of_9a(db) == [spellings[first]]

  db.exams.insert("next", exam_for_9a)
  var member = saved_state.fake_tx(ids[first], tx.now)
  var other = saved_state.fake_tx(ids[second], tx.now)
  (member.members, other.members) = (copy tx.members, copy tx.members)
  expect sitting.start(edit db, edit member, "next") succeeds
  expect sitting.start(edit db, edit other, "next") fails calls.CallError(e)
    and e.message == "There's no such exam, or it hasn't been opened yet."
}
