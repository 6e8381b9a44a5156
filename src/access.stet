// Who may see and do what. Queries and mutations get their rows from these functions, and don't
// test the user themselves.
import calls
import server/backend { Tx, User }
import server/members { Member }
import server/private_rows
import ./paper { Paper }
import ./roles { Role }
import ./state { Class, Exam, State }

// Who is asking. Only this module can make one, so an export can't ask as someone else.
pub check Caller { pub readonly id: Text, rank: Int }

pub fn reader(user: User) -> Caller { Caller { id: user.id, rank: user.role } }

// A mutation's caller comes from its transaction, since that's who `State.rules` is about.
pub fn writer(tx: Tx) -> Caller { Caller { id: tx.user_id, rank: tx.role } }

pub fn Caller.is_examiner(self) -> Bool { @rank >= Role.examiner.rank() }

// ## Examiners

pub fn Caller.check_examiner(self) {
  if not @is_examiner() { fail calls.forbidden("That's only for examiners.") }
}

// An examiner's exams with their ids, the newest first.
pub fn Caller.own_exams(self, db: State) -> List<(Text, Exam)> {
  @check_examiner()
  db.exams.all_with_key(it => it.examiner, @id).reversed().to_list()
}

pub fn Caller.own_exam(self, db: State, exam_id: Str) -> Exam {
  @check_examiner()
  if db.exams.get(exam_id) is some(exam) and exam.examiner_id == @id { return exam }
  fail calls.not_found("You have no such exam. It may have been deleted.")
}

pub fn Caller.paper_to_mark(self, db: State, exam_id: Str, student_id: Str) -> Paper {
  claim if succeeds {
    @rank > Role.student.rank() and db.exams.row(exam_id)?.examiner_id == @id
  }

  claim if succeeds { db.paper_of(exam_id, student_id) == result }

  _ = @own_exam(db, exam_id)
  stored = db.papers.get((exam_id, student_id)) else fail calls.not_found("There's no such paper.")
  stored.read(private_rows.read_as(student_id)) else panic("a paper is under its student's id")
}

// An examiner's classes with their ids, the oldest first.
pub fn Caller.own_classes(self, db: State) -> List<(Text, Class)> {
  @check_examiner()
  db.classes.all_with_key(it => it.examiner, @id).to_list()
}

pub fn Caller.own_class(self, db: State, class_id: Str) -> Class {
  @check_examiner()
  if db.classes.get(class_id) is some(class) and class.examiner_id == @id { return class }
  fail calls.not_found("You have no such class. It may have been deleted.")
}

pub spec fn Caller.keeps_class(self, db: State, class_id: Str) -> Bool {
  @rank > Role.student.rank() and db.classes.row(class_id)?.examiner_id == @id
}

// ## Admins

// Someone who is disabled or has been made a student can't close their own exams.
fn Caller.may_close_for(self, person: Member) -> Bool {
  @rank >= Role.admin.rank() and (person.disabled or person.role < Role.examiner.rank())
}

pub fn Caller.check_may_close_for(self, person: Member) {
  if not @may_close_for(person) {
    fail calls.forbidden(
      "Only an admin can close someone else's exams, once they're disabled or a student."
    )
  }
}

// The ids of that person's open exams, if the caller may close them. This gives out no question.
pub fn Caller.exams_to_close(self, db: State, person: Member) -> List<Text> {
  claim every exam_id: Text {
    result.has(exam_id)
      == (@may_close_for(person)
        and db.exams.row(exam_id) is some(exam)
        and exam.examiner_id == person.id
        and exam.stage is :open)
  }

  if not @may_close_for(person) { return [] }
  ids = db.exams.all_with_key(it => it.examiner, person.id).keys()
  ids.filter(exam_id => db.exams.get(exam_id)?.stage == :open)
}

// ## Students

// An exam that has been opened, though it may have closed since. Someone else's class's is refused
// in just the same way as one that doesn't exist.
pub fn Caller.released_exam(self, db: State, exam_id: Str) -> Exam {
  @visible_exam(db, exam_id)
    else fail calls.not_found("There's no such exam, or it hasn't been opened yet.")
}

pub fn Caller.visible_exam(self, db: State, exam_id: Str) -> Exam? {
  claim identical(result, if @may_see(db, exam_id) { db.exams.row(exam_id) } else { none })

  exam = try db.exams.get(exam_id)
  if exam.stage is :draft { return none }
  if db.papers.has((exam_id, @id)) or exam.examiner_id == @id or db.admits(exam_id, exam, @id) {
    return exam
  }

  none
}

pub spec fn Caller.may_see(self, db: State, exam_id: Str) -> Bool {
  db.exams.row(exam_id) is some(exam)
    and exam.stage is not :draft
    and (exam.class_id is none
      or db.is_on_list(exam_id, exam, @id)
      or db.papers.row((exam_id, @id)) is not none
      or exam.examiner_id == @id)
}

// The ids of the exams that are open or that she has a paper for, the newest first. Some may be for
// other classes, so get each from `visible_exam`.
pub fn Caller.exams_on_offer(self, db: State) -> List<Text> {
  claim result.strictly_sorted((a, b) => a > b)
  claim every exam_id: Text { result.has(exam_id) == @is_offered(db, exam_id) }

  both = @exams_sat(db) + open_exams(db)
  prove every exam_id: Text { both.has(exam_id) == @is_offered(db, exam_id) }
  var ids = both.sorted()
  ids.dedup()
  prove ids.strictly_sorted((a, b) => a < b)
  prove every exam_id: Text { ids.has(exam_id) == @is_offered(db, exam_id) }
  ids.reversed()
}

fn Caller.exams_sat(self, db: State) -> List<Text> {
  claim every exam_id in result { @has_sat(db, exam_id) }
  claim every exam_id: Text {
    if @has_sat(db, exam_id) { result.has(exam_id) }
  }

  keys = db.papers.all_with_key(it => it.student, @id).keys()
  prove every key: (Text, Text) { keys.has(key) == (db.papers.row(key)?.owner == @id) }
  keys.map(key => key.0)
}

fn open_exams(db: State) -> List<Text> {
  claim every exam_id in result { db.exams.row(exam_id)?.stage == :open }
  claim every exam_id: Text {
    if db.exams.row(exam_id)?.stage == :open { result.has(exam_id) }
  }

  db.exams.all_by(it => it.open).keys()
}

pub spec fn Caller.has_same_offers(self, one: State, other: State) -> Bool {
  every exam_id: Text { @is_offered(one, exam_id) == @is_offered(other, exam_id) }
}

// The order of her exams gives nothing away.
pub proof fn offers_decide_order(student: Caller, one: State, other: State) {
  require student.has_same_offers(one, other)
  claim if student.exams_on_offer(one) returns ids
      and student.exams_on_offer(other) returns other_ids {
    identical(ids, other_ids)
  }

  (first, second) = (student.exams_on_offer(one), student.exams_on_offer(other))
  same_members_sorted(first, second, (a, b) => a > b)
}

pub spec fn Caller.is_offered(self, db: State, exam_id: Str) -> Bool {
  db.exams.row(exam_id)?.stage == :open or @has_sat(db, exam_id)
}

spec fn Caller.has_sat(self, db: State, exam_id: Str) -> Bool {
  any student_id: Text { db.papers.row((exam_id, student_id))?.owner == @id }
}

// An exam's author may have been made a student since they wrote it.
pub fn Caller.may_start(self, exam: Exam) -> Bool { not @is_examiner() and @id != exam.examiner_id }

// Returns none if she hasn't started the exam.
pub fn Caller.own_paper(self, db: State, exam_id: Str) -> Paper? {
  claim if result is not none { db.papers.row((exam_id, @id))?.owner == @id }
  claim result == db.paper_of(exam_id, @id)

  stored = try db.papers.get((exam_id, @id))
  stored.read(private_rows.read_as(@id))
}
