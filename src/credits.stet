// Crediting a faulty part of a closed exam. No paper is changed, so a credit can always be undone.
import calls
import server/backend { Tx }
import ../share/question { letter }
import ./access { writer }
import ./closing
import ./sitting { Position }
import ./state { Exam, State }

// Each call names just one part, so two screens can't overwrite each other's credits.
export mutation credit_part(edit db: State, edit tx: Tx, id: Text, part: Position) {
  var exam = exam_to_credit(edit db, edit tx, id, part)
  if exam.credited.has(part) { return }
  exam.credited.push(part)
  db.exams.put(id, exam)
}

export mutation undo(edit db: State, edit tx: Tx, id: Text, part: Position) {
  var exam = exam_to_credit(edit db, edit tx, id, part)
  if not exam.credited.has(part) { return }
  exam.credited.retain(other => other != part)
  db.exams.put(id, exam)
}

// An exam counts as closed from its closing time on, even if the job that closes it is late.
fn exam_to_credit(edit db: State, edit tx: Tx, id: Str, part: Position) -> Exam {
  exam = writer(tx).own_exam(db, id)
  if exam.stage is :draft or exam.is_open_at(tx.now) {
    fail calls.invalid("Parts can only be credited once the exam has closed.")
  }

  if part >= exam.question.parts.size {
    fail calls.invalid("This exam has no part ({letter(part)}).")
  }

  closing.close_if_due(edit db, edit tx, id)
  writer(tx).own_exam(db, id)
}
