// These tests break each rule in `State.rules` on purpose. The mutations never do, so nothing else
// would notice if a rule were weakened or removed.
import ./example { school_trip }
import ./helpers/samples { number, numbers_in, paper_with }

// Eve has an exam at each stage, whose id is that stage's name. In the open one, Ann has answered
// (a) and revealed (b), and Cy has handed in after (a). Another is open for 9B, which is Ann and
// Bo.
fn sample_state() -> State {
  var db = State {}
  for stage in Stage.all {
    db.exams.insert(stage.name, Exam { examiner_id: "eve", question: school_trip, stage })
  }

  // This one's closing time is the very moment of each change here.
  overdue = Exam {
    examiner_id: "eve",
    question: school_trip,
    stage: :open,
    closes_at: Moment.epoch(),
  }

  db.exams.insert("overdue", overdue)

  db.classes.insert("9A", Class { examiner_id: "eve", name: "9A" })
  for name in ["ann", "bo", "di"] { db.accounts.insert("{name}@", name) }
  db.classes.insert("fays", Class { examiner_id: "fay", name: "9A" })
  db.classes.insert("9B", Class { examiner_id: "eve", name: "9B", members: ["ann@", "bo@"] })
  db.exams.insert("for 9B", Exam {
    examiner_id: "eve",
    question: school_trip,
    stage: :open,
    class_id: "9B",
  })

  write(edit db, "ann", paper_with("410 ?"))
  write(edit db, "cy", Paper { ..paper_with("400"), is_handed_in: true })
  db
}

fn write(edit db: State, student_id: Str, written: Paper, exam_id: Str = "open") {
  db.papers.put((exam_id, student_id), Private(student_id, written))
}

fn is_allowed(user_id: Str, role: Role, make_edit: fn(edit State)) -> Bool {
  before = sample_state()
  var after = copy before, tx = saved_state.fake_tx(user_id, Moment.epoch(), role.rank())
  make_edit(edit after)
  saved_state.run_rules(before, after, edit tx)
  tx.broken_rule is none
}

test "only an examiner can set someone else's name" {
  expect is_allowed("ann", :student, db => db.names.put("ann", "Ann"))
  expect not is_allowed("bo", :student, db => db.names.put("ann", "Ann"))
  expect is_allowed("eve", :examiner, db => db.names.put("ann", "Ann"))
}

fn eve_may_edit(id: Str, change: fn(edit Exam)) -> Bool {
  is_allowed("eve", :examiner, db => { _ = db.exams.update(id, exam => change(edit exam)) })
}

test "only its examiner changes an exam" {
  expect is_allowed("eve", :examiner, db => db.exams.remove("draft"))
  expect not is_allowed("eve", :student, db => db.exams.remove("draft"))
  expect not is_allowed("fay", :admin, db => db.exams.remove("draft"))
  expect not eve_may_edit("draft", exam => { exam.examiner_id = "fay" })
}

fn server_may_edit(id: Str, change: fn(edit Exam)) -> Bool {
  is_allowed("", :student, db => { _ = db.exams.update(id, exam => change(edit exam)) })
}

test "the server may close an exam that's due, and do nothing else to it" {
  expect server_may_edit("overdue", exam => { exam.stage = :closed })
  expect not server_may_edit("overdue", exam => { exam.closes_at = none })
  expect not server_may_edit(each("draft", "open"), exam => { exam.stage = :closed })
}

// Whether `caller` may make this change to the exam of someone who has `role`.
fn may_edit_for(
  role: Role,
  is_disabled: Bool,
  caller: Role,
  id: Str,
  change: fn(edit Exam),
) -> Bool {
  var tx = saved_state.fake_tx("fay", Moment.epoch(), caller.rank())
  added = members.add_account(edit tx, "eve@example.com", members.no_password(), database)
  eve_id = copy added.to_member().id
  members.set_role(edit tx, eve_id, role.rank(), members.allowed_by_app(), database)
  if is_disabled {
    members.disable(edit tx, eve_id, members.allowed_by_app(), database)
  }

  var before = sample_state()
  _ = before.exams.update(id, exam => { exam.examiner_id = eve_id })
  var after = copy before
  _ = after.exams.update(id, exam => change(edit exam))
  saved_state.run_rules(before, after, edit tx)
  tx.broken_rule is none
}

test "an admin may close an exam whose examiner has left, and do nothing else to it" {
  (role, is_disabled) = each((Role.examiner, true), (Role.admin, true), (Role.student, false))
  expect may_edit_for(role, is_disabled, :admin, "open", exam => { exam.stage = :closed })
  expect not may_edit_for(role, is_disabled, :examiner, "open", exam => { exam.stage = :closed })
  expect not may_edit_for(role, is_disabled, :admin, "draft", exam => { exam.stage = :closed })
  expect not may_edit_for(role, is_disabled, :admin, "open", exam => {
    (exam.stage, exam.examiner_id) = (:closed, "fay")
  })

  expect not may_edit_for(role, is_disabled, :admin, "open", exam => {
    exam.closes_at = Moment.epoch() + 1h
  })
}

test "an admin can't close a working examiner's exam" {
  expect not may_edit_for(each(:examiner, :admin), false, :admin, "open", exam => {
    exam.stage = :closed
  })
}

test "an exam is only opened once it's ready" {
  expect eve_may_edit("draft", exam => { exam.stage = :open })
  expect eve_may_edit("draft", exam => { exam.question.parts[3].id = 1 })

  var unready = Exam { examiner_id: "eve", question: school_trip, stage: each(:open, :closed) }
  if each(true, false) { unready.question.parts[3].id = 1 } else { unready.question.parts.clear() }
  id = each("draft", "new")
  expect not is_allowed("eve", :examiner, db => db.exams.put(id, unready))
}

test "an opened exam's question stays as it is" {
  expect eve_may_edit("draft", exam => { exam.question.parts[0].marks = 9 })
  id = each("open", "closed")
  expect not eve_may_edit(id, exam => { exam.question.parts[0].marks = 9 })
  expect not eve_may_edit(id, exam => { exam.seed = 9 })
  expect not is_allowed("eve", :examiner, db => db.exams.remove(id))
}

test "an exam never goes back a stage" {
  expect eve_may_edit("open", exam => { exam.stage = :closed })
  expect not eve_may_edit("open", exam => { exam.stage = :draft })
  expect not eve_may_edit("closed", exam => { exam.stage = :open })
}

test "credits only change once an exam has closed" {
  expect eve_may_edit("closed", exam => exam.credited.push(2))
  id = each("draft", "open", "overdue")
  expect not eve_may_edit(id, exam => exam.credited.push(2))
  expect (id == "overdue")
    == eve_may_edit(id, exam => { (exam.stage, exam.credited) = (:closed, [2]) })

  credited = Exam { examiner_id: "eve", question: school_trip, credited: [2] }
  expect not is_allowed("eve", :examiner, db => db.exams.put("new", credited))
}

test "nobody else credits a part, even as they close its exam" {
  expect not may_edit_for(:student, false, :admin, each("open", "closed"), exam => {
    (exam.stage, exam.credited) = (:closed, [2])
  })

  expect not server_may_edit("overdue", exam => { (exam.stage, exam.credited) = (:closed, [2]) })
}

fn may_write(student_id: Str, written: Paper, exam_id: Str = "open") -> Bool {
  is_allowed(student_id, :student, db => write(edit db, student_id, written, exam_id))
}

test "only its student writes on a paper" {
  expect may_write("ann", paper_with("410 ? 550"))
  (other, role) = each(("bo", Role.student), ("eve", Role.admin))
  expect not is_allowed(other, role, db => write(edit db, "ann", paper_with("410 ? 550")))

  blank = paper_with("")
  expect not is_allowed("bo", :student, db => db.papers.put(("open", "bo"), Private("ann", blank)))
  expect not is_allowed("bo", :student, db => db.papers.put(("open", "di"), Private("bo", blank)))
}

test "a paper only changes while its exam is open" {
  expect may_write("bo", paper_with(""))
  expect not may_write("bo", paper_with(""), each("draft", "closed", "overdue", "missing"))
}

test "a new paper is a student's, and has its true values" {
  expect not is_allowed("fay", :examiner, db => write(edit db, "fay", paper_with("")))
  expect not may_write("eve", paper_with(""))
  expect not may_write("bo", Paper { ..paper_with(""), true_values: numbers_in("400 700 550 12") })
}

test "a new paper is blank" {
  expect not may_write("bo", paper_with(each("400", "?")))
  expect not may_write("bo", Paper { ..paper_with(""), is_handed_in: true })
}

fn may_be_dealt(text: Str) -> Bool {
  numbers = numbers_in(text)
  true_values = school_trip.solve(numbers) else panic("the trip has no solution")
  may_write("bo", Paper { ..paper_with(""), numbers, true_values })
}

test "a new paper's numbers are within their ranges, and on their steps" {
  expect may_be_dealt(each("40 6.5 300 150", "60 12.5 480 150"))
  expect not may_be_dealt(each("39 8 300 150", "61 8 300 150", "50 8 300 151", "50 8 300 150 1"))
  expect not may_be_dealt(each("50 8.25 300 150", "50 8 310 150"))
}

test "nothing on a paper is changed or taken back" {
  expect not may_write("ann", paper_with(each("410 700", "410", "400 ?", "400 ? 550")))
  expect not may_write("ann", Paper { ..paper_with("410 ?"), numbers: numbers_in("1 1 1 1") })
  expect not may_write("ann", Paper { ..paper_with("410 ?"), true_values: numbers_in("1 1 1 1") })
  expect not may_write("ann", Paper { ..paper_with("410 ?"), student_email: "bo@example.com" })
  expect not may_write("ann", Paper { ..paper_with("410 ?"), started_at: Moment.epoch() + 1h })
  expect may_write("ann", Paper { ..paper_with("410 ?"), is_handed_in: true })
  expect not is_allowed("ann", :student, db => db.papers.remove(("open", "ann")))
  expect not may_write("cy", paper_with("400"))
  expect not may_write("cy", Paper { ..paper_with("400 700"), is_handed_in: true })
}

test "a reveal holds its part's true value" {
  var written = paper_with("410 ? ?")
  expect may_write("ann", written)
  written.entries[2].value = number(each("560", "700", "11"))
  expect not may_write("ann", written)
}

// ## Classes

test "only its examiner changes a class" {
  expect is_allowed("eve", :examiner, db => db.classes.remove("9A"))
  expect not is_allowed("eve", :student, db => db.classes.remove("9A"))
  expect not is_allowed("fay", :admin, db => db.classes.remove("9A"))
  fays = Class { examiner_id: "fay", name: "9A" }
  expect not is_allowed(each("eve", "fay"), :examiner, db => db.classes.put("9A", fays))
}

test "an address is only given to its own account, and for good" {
  var tx = saved_state.fake_tx("", Moment.epoch())
  added = members.add_account(edit tx, "Di@école.fr", members.no_password(), database)
  di_id = copy added.to_member().id
  (was, now, is_fair): (Text?, Text?, Bool) = each(
    (none, some("di@école.fr"), true),
    (none, some("di@xn--cole-9oa.fr"), true),
    (none, some("di@ecole.fr"), false),
    (none, some("ed@école.fr"), false),
    (some("di@école.fr"), none, false),
  )

  var before = State {}
  if was is some(address) { before.accounts.put(address, di_id) }
  var after = copy before
  if was is some(address) { after.accounts.remove(address) }
  if now is some(address) { after.accounts.put(address, di_id) }
  saved_state.run_rules(before, after, edit tx)
  expect (tx.broken_rule is none) == is_fair
}

test "only a draft is set for a class, which is its examiner's" {
  expect eve_may_edit("draft", exam => { exam.class_id = "9A" })
  expect not eve_may_edit("draft", exam => { exam.class_id = each("fays", "missing") })
  expect not eve_may_edit(each("open", "closed"), exam => { exam.class_id = "9A" })
  expect not eve_may_edit("for 9B", exam => { exam.class_id = none })
}

test "a class stays while a draft or an open exam is set for it" {
  expect not is_allowed("eve", :examiner, db => db.classes.remove("9B"))
  expect not is_allowed("eve", :examiner, db => {
    _ = db.exams.update("draft", exam => { exam.class_id = "9A" })
    db.classes.remove("9A")
  })
}

test "an exam doesn't open for an empty class" {
  expect eve_may_edit("draft", exam => { (exam.stage, exam.class_id) = (:open, "9B") })
  expect not eve_may_edit("draft", exam => { (exam.stage, exam.class_id) = (:open, "9A") })
}

test "only a member is dealt a paper for a class's exam" {
  expect may_write("bo", paper_with(""), "for 9B")
  expect not may_write(each("di", "ed"), paper_with(""), "for 9B")
}

fn may_close_9b(list: Class?) -> Bool {
  is_allowed("eve", :examiner, db => {
    _ = db.exams.update("for 9B", exam => { exam.stage = :closed })
    if list is some(kept) { db.closed_lists.put("for 9B", kept) }
  })
}

test "a closed exam keeps its class's list as it stood" {
  class = sample_state().classes.get("9B") else never
  expect may_close_9b(class)
  expect not may_close_9b(none) and not may_close_9b(Class { ..class, members: ["ann@"] })
  expect not is_allowed(
    "eve",
    :examiner,
    db => db.closed_lists.put(each("closed", "for 9B"), class),
  )
}

test "a change to a class doesn't reach an exam whose time is up" {
  is_due = each(true, false)
  expect is_due != is_allowed("eve", :examiner, db => {
    _ = db.exams.update("for 9B", exam => {
      exam.closes_at = Moment.epoch() + if is_due { 0s } else { 1s }
    })

    _ = db.classes.update("9B", class => class.members.clear())
  })
}
