// These tests break each rule in `State.rules` on purpose. The mutations never do, so nothing else
// would notice if a rule were weakened or removed.
import ../share/example { school_trip }

// Eve has an exam at each stage, whose id is that stage's name.
fn sample_state() -> State {
  var db = State {}
  for stage in Stage.all {
    db.exams.insert(stage.name, Exam { examiner_id: "eve", question: school_trip, stage })
  }

  db
}

fn is_allowed(user_id: Str, role: Role, make_edit: fn(edit State)) -> Bool {
  before = sample_state()
  var after = copy before, tx = saved_state.fake_tx(user_id, Moment.epoch(), role.rank())
  make_edit(edit after)
  saved_state.run_rules(before, after, edit tx)
  tx.broken_rule is none
}

test "only an examiner can set someone else's name" {
  expect is_allowed("ann", :student, db => db.names.put("ann", "Ann"))
  expect not is_allowed("bo", :student, db => db.names.put("ann", "Ann"))
  expect is_allowed("eve", :examiner, db => db.names.put("ann", "Ann"))
}

fn eve_may_edit(id: Str, change: fn(edit Exam)) -> Bool {
  is_allowed("eve", :examiner, db => { _ = db.exams.update(id, exam => change(edit exam)) })
}

test "only its examiner changes an exam" {
  expect is_allowed("eve", :examiner, db => db.exams.remove("draft"))
  expect not is_allowed("eve", :student, db => db.exams.remove("draft"))
  expect not is_allowed("fay", :admin, db => db.exams.remove("draft"))
  expect not eve_may_edit("draft", exam => { exam.examiner_id = "fay" })
}

test "an opened exam's question stays as it is" {
  expect eve_may_edit("draft", exam => { exam.question.parts[0].marks = 9 })
  id = each("open", "closed")
  expect not eve_may_edit(id, exam => { exam.question.parts[0].marks = 9 })
  expect not eve_may_edit(id, exam => { exam.seed = 9 })
  expect not is_allowed("eve", :examiner, db => db.exams.remove(id))
}

test "an exam never goes back a stage" {
  expect eve_may_edit("open", exam => { exam.stage = :closed })
  expect not eve_may_edit("open", exam => { exam.stage = :draft })
  expect not eve_may_edit("closed", exam => { exam.stage = :open })
}
