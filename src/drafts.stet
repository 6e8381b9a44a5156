// Writing an exam, before any student can see it.
import calls { Edit, Seen }
import server/backend { Staff, Tx }
import ../share/question { Question }
import ./access
import ./state { Exam, State }

// A draft needn't be ready to sit, so that unfinished work can be saved.
export mutation create(staff: Staff, edit db: State, edit tx: Tx, question: Question) -> Text {
  id = tx.new_id()
  db.exams.insert(id, Exam { examiner_id: staff.id, question })
  id
}

export query get(staff: Staff, db: State, id: Text) -> Question {
  own_draft(db, staff, id).question
}

export mutation update(staff: Staff, edit db: State, id: Text, change: Edit<Question>) -> Question {
  var exam = own_draft(db, staff, id)
  exam.question = change.over(exam.question)
  db.exams.put(id, exam)
  exam.question
}

export mutation delete(staff: Staff, edit db: State, id: Text, seen: Seen<Question>) {
  seen.check_unchanged(own_draft(db, staff, id).question)
  db.exams.remove(id)
}

pub fn own_draft(db: State, staff: Staff, id: Str) -> Exam {
  exam = access.own_exam(db, staff, id)
  if exam.stage is not :draft {
    fail calls.invalid("This exam has been opened, so it's no longer a draft. You can copy it.")
  }

  exam
}
