// Crediting a faulty part of a closed exam. No paper is changed, so a credit can always be undone.
import calls
import server/backend { Tx }
import ../share/question { letter }
import ./access { writer }
import ./closing
import ./roles { Role }
import ./sitting { Position }
import ./state { Exam, State }

// Each call names just one part, so two screens can't overwrite each other's credits.
export mutation credit_part(edit db: State, edit tx: Tx, id: Text, part: Position) {
  claim succeeds == may_credit(old db, old tx, id, part)
  claim if succeeds { sets_credit(old db, db, id, part, true) }

  var exam = exam_to_credit(edit db, edit tx, id, part)
  if exam.credited.has(part) { return }
  exam.credited.push(part)
  db.exams.put(id, exam)
}

export mutation undo(edit db: State, edit tx: Tx, id: Text, part: Position) {
  claim succeeds == may_credit(old db, old tx, id, part)
  claim if succeeds { sets_credit(old db, db, id, part, false) }

  var exam = exam_to_credit(edit db, edit tx, id, part)
  if not exam.credited.has(part) { return }
  exam.credited.retain(other => other != part)
  db.exams.put(id, exam)
}

// An exam counts as closed from its closing time on, even if the job that closes it is late.
fn exam_to_credit(edit db: State, edit tx: Tx, id: Str, part: Position) -> Exam {
  exam = writer(tx).own_exam(db, id)
  if exam.stage is :draft or exam.is_open_at(tx.now) {
    fail calls.invalid("Parts can only be credited once the exam has closed.")
  }

  if part >= exam.question.parts.size {
    fail calls.invalid("This exam has no part ({letter(part)}).")
  }

  closing.close_if_due(edit db, edit tx, id)
  writer(tx).own_exam(db, id)
}

// ## For the claims above

spec fn may_credit(db: State, tx: Tx, id: Str, part: Position) -> Bool {
  tx.role > Role.student.rank()
    and db.exams.row(id) is some(exam)
    and exam.examiner_id == tx.user_id
    and (exam.stage is :closed
      or (exam.stage is :open and exam.closes_at is some(end) and end <= tx.now))
    and part < exam.question.parts.size
}

// Whether that part's credit is now as asked, and no paper, other credit or other exam has changed.
// If it was as asked already, nothing has.
spec fn sets_credit(
  before: State,
  after: State,
  id: Str,
  part: Position,
  is_credited: Bool,
) -> Bool {
  (some(was), some(now)) = (before.exams.row(id), after.exams.row(id)) else return false
  (every at: Int {
    now.credited.has(at) == if at == part { is_credited } else { was.credited.has(at) }
  })
    and now == Exam { ..was, stage: :closed, credited: now.credited }
    and after.exams.differs_only_at(before.exams, id)
    and identical(after.papers, before.papers)
    and if was.stage is :closed and was.credited.has(part) == is_credited {
      identical(after, before)
    }
}
