// These tests break each rule in `State.rules` on purpose. The mutations never do, so nothing else
// would notice if a rule were weakened or removed.
import ../share/example { school_trip }

fn is_allowed(user_id: Str, role: Role, make_edit: fn(edit State)) -> Bool {
  var before = State {}
  before.exams.insert("1", Exam { examiner_id: "eve", question: school_trip })
  var after = copy before, tx = saved_state.fake_tx(user_id, Moment.epoch(), role.rank())
  make_edit(edit after)
  saved_state.run_rules(before, after, edit tx)
  tx.broken_rule is none
}

test "only an examiner can set someone else's name" {
  expect is_allowed("ann", :student, db => db.names.put("ann", "Ann"))
  expect not is_allowed("bo", :student, db => db.names.put("ann", "Ann"))
  expect is_allowed("eve", :examiner, db => db.names.put("ann", "Ann"))
}

test "only its examiner changes an exam" {
  expect is_allowed("eve", :examiner, db => db.exams.remove("1"))
  expect not is_allowed("fay", :examiner, db => db.exams.remove("1"))
}
