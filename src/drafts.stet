// Writing an exam, before any student can see it.
import calls { Edit, Seen }
import server/backend { Tx, User }
import ../share/question { Question }
import ./access { Caller, reader, writer }
import ./example { school_trip }
import ./state { Exam, State }

// A draft needn't be ready to sit, so that unfinished work can be saved.
export mutation create(edit db: State, edit tx: Tx, question: Question) -> Text {
  writer(tx).check_examiner()
  id = tx.new_id()
  db.exams.insert(id, Exam { examiner_id: tx.user_id, question })
  id
}

export query example_question(user: User) -> Question {
  reader(user).check_examiner()
  school_trip
}

export query get(user: User, db: State, id: Text) -> Question {
  own_draft(db, reader(user), id).question
}

export mutation update(edit db: State, edit tx: Tx, id: Text, change: Edit<Question>) -> Question {
  var exam = own_draft(db, writer(tx), id)
  exam.question = change.over(exam.question)
  db.exams.put(id, exam)
  exam.question
}

export mutation delete(edit db: State, edit tx: Tx, id: Text, seen: Seen<Question>) {
  seen.check_unchanged(own_draft(db, writer(tx), id).question)
  db.exams.remove(id)
}

pub fn own_draft(db: State, caller: Caller, id: Str) -> Exam {
  exam = caller.own_exam(db, id)
  if exam.stage is not :draft {
    fail calls.invalid("This exam has been opened, so it's no longer a draft. You can copy it.")
  }

  exam
}
