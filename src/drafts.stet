// Writing an exam, before any student can see it.
import calls { Edit, Seen }
import server/backend { Tx, User }
import ../share/question { Question }
import ./access { Caller, reader, writer }
import ./example { school_trip }
import ./state { Exam, State }

// A draft needn't be ready to sit, so that unfinished work can be saved.
export mutation create(edit db: State, edit tx: Tx, question: Question) -> Text {
  writer(tx).check_examiner()
  id = tx.new_id()
  db.exams.insert(id, Exam { examiner_id: tx.user_id, question })
  id
}

// The copy keeps the exam's class, if that still exists.
export mutation make_copy(edit db: State, edit tx: Tx, id: Text) -> Text {
  Exam { question, class_id, .. } = writer(tx).own_exam(db, id)
  var draft = Exam { examiner_id: tx.user_id, question }
  if class_id is some(kept) and db.classes.get(kept)?.examiner_id == tx.user_id {
    draft.class_id = kept
  }

  copy_id = tx.new_id()
  db.exams.insert(copy_id, draft)
  copy_id
}

export query example_question(user: User) -> Question {
  reader(user).check_examiner()
  school_trip
}

export query get(user: User, db: State, id: Text) -> Question {
  own_draft(db, reader(user), id).question
}

export mutation update(edit db: State, edit tx: Tx, id: Text, change: Edit<Question>) -> Question {
  var exam = own_draft(db, writer(tx), id)
  exam.question = change.over(exam.question)
  db.exams.put(id, exam)
  exam.question
}

// A class's id, or none for Everyone.
export mutation set_class(edit db: State, edit tx: Tx, id: Text, change: Edit<Text?>) -> Text? {
  exam = own_draft(db, writer(tx), id)
  class_id = change.over(exam.class_id)
  if class_id is some(chosen) { _ = writer(tx).own_class(db, chosen) }
  db.exams.put(id, Exam { ..exam, class_id })
  class_id
}

export mutation delete(edit db: State, edit tx: Tx, id: Text, seen: Seen<Question>) {
  seen.check_unchanged(own_draft(db, writer(tx), id).question)
  db.exams.remove(id)
}

pub fn own_draft(db: State, caller: Caller, id: Str) -> Exam {
  exam = caller.own_exam(db, id)
  if exam.stage is not :draft {
    fail calls.invalid("This exam has been opened, so it's no longer a draft. You can copy it.")
  }

  exam
}
