// Who may see and do what. Queries and mutations get their rows from these functions, and don't
// test the user themselves.
import calls
import server/backend { Tx, User }
import server/private_rows
import ./paper { Paper }
import ./roles { Role }
import ./state { Exam, State }

// Who is asking. Only this module can make one, so an export can't ask as someone else.
pub check Caller { pub readonly id: Text, rank: Int }

pub fn reader(user: User) -> Caller { Caller { id: user.id, rank: user.role } }

// A mutation's caller comes from its transaction, since that's who `State.rules` is about.
pub fn writer(tx: Tx) -> Caller { Caller { id: tx.user_id, rank: tx.role } }

pub fn Caller.is_examiner(self) -> Bool { @rank >= Role.examiner.rank() }

// ## Examiners

pub fn Caller.check_examiner(self) {
  if not @is_examiner() { fail calls.forbidden("That's only for examiners.") }
}

// An examiner's exams with their ids, the newest first.
pub fn Caller.own_exams(self, db: State) -> List<(Text, Exam)> {
  @check_examiner()
  db.exams.all_with_key(it => it.examiner, @id).reversed().to_list()
}

pub fn Caller.own_exam(self, db: State, exam_id: Str) -> Exam {
  @check_examiner()
  if db.exams.get(exam_id) is some(exam) and exam.examiner_id == @id { return exam }
  fail calls.not_found("You have no such exam. It may have been deleted.")
}

pub fn Caller.paper_to_mark(self, db: State, exam_id: Str, student_id: Str) -> Paper {
  claim if succeeds {
    @rank > Role.student.rank() and db.exams.row(exam_id)?.examiner_id == @id
  }

  claim if succeeds { db.paper_of(exam_id, student_id) == result }

  _ = @own_exam(db, exam_id)
  stored = db.papers.get((exam_id, student_id)) else fail calls.not_found("There's no such paper.")
  stored.read(private_rows.read_as(student_id)) else panic("a paper is under its student's id")
}

// ## Students

// An exam that has been opened, though it may have closed since.
pub fn released_exam(db: State, exam_id: Str) -> Exam {
  if db.exams.get(exam_id) is some(exam) and exam.stage is not :draft { return exam }
  fail calls.not_found("There's no such exam, or it hasn't been opened yet.")
}

// The ids of the exams that are open or that she has a paper for, the newest first.
pub fn Caller.exams_on_offer(self, db: State) -> List<Text> {
  sat = db.papers.all_with_key(it => it.student, @id).keys().map(key => key.0)
  unsat = db.exams.all_by(it => it.open).keys().filter(exam_id => not sat.has(exam_id))
  (sat + unsat).sorted().reversed()
}

// An exam's author may have been made a student since they wrote it.
pub fn Caller.may_start(self, exam: Exam) -> Bool { not @is_examiner() and @id != exam.examiner_id }

// Returns none if she hasn't started the exam.
pub fn Caller.own_paper(self, db: State, exam_id: Str) -> Paper? {
  claim if result is not none { db.papers.row((exam_id, @id))?.owner == @id }
  claim result == db.paper_of(exam_id, @id)

  stored = try db.papers.get((exam_id, @id))
  stored.read(private_rows.read_as(@id))
}
