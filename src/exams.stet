// An examiner's own exams, which they open to students and later close.
import calls { Seen }
import fields
import server/backend { After, Tx, User }
import ../share/question { Question }
import ../share/readiness
import ./access { reader, writer }
import ./drafts
import ./state { Exam, State }

pub type Stage = state.Stage

pub data ListedExam { key id: Text, title: Text, stage: Stage, parts: Int, marks: Int, papers: Int }

pub ListedExam is fields.Fields

// Gives the newest first.
export query mine(user: User, db: State) -> List<ListedExam> {
  reader(user).own_exams(db).map(((id, exam)) => ListedExam {
    id,
    title: exam.question.title,
    stage: exam.stage,
    parts: exam.question.parts.size,
    marks: exam.question.total_marks(),
    papers: db.papers.count_under(id),
  })
}

pub data OwnExam { id: Text, question: Question, stage: Stage }

export query get(user: User, db: State, id: Text) -> OwnExam {
  exam = reader(user).own_exam(db, id)
  OwnExam { id, question: exam.question, stage: exam.stage }
}

// Opening fixes the question for good, so it has to be the one that the examiner was looking at.
export mutation open(_user: User, id: Text, seen: Seen<Question>) -> After<Opening, ()> {
  After(Opening { id, seen, seed: Random.below(1 << 50) })
}

data Opening { id: Text, seen: Seen<Question>, seed: Int }

Opening is backend.Change {
  fn save(self, _user: User, edit db: State, edit tx: Tx) {
    exam = drafts.own_draft(db, writer(tx), @id)
    @seen.check_unchanged(exam.question)
    if readiness.problems(exam.question, @seed).first() is some(problem) {
      fail calls.invalid("This exam isn't ready. {problem}")
    }

    db.exams.put(@id, Exam { ..exam, stage: :open, seed: @seed })
  }
}

export mutation close(edit db: State, edit tx: Tx, id: Text) {
  exam = writer(tx).own_exam(db, id)
  if exam.stage is :draft { fail calls.invalid("This exam hasn't been opened yet.") }
  db.exams.put(id, Exam { ..exam, stage: :closed })
}
