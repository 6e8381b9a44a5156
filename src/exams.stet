// An examiner's own exams, and opening one to students.
import calls { Seen }
import fields
import server/backend { After, Tx, User }
import ../share/dealing
import ../share/question { Question }
import ../share/readiness
import ./access { reader, writer }
import ./drafts
import ./state { Class, Exam, State }

pub type Stage = state.Stage

pub data ListedExam {
  key id: Text,
  title: Text,
  class_name: Text?,
  stage: Stage,
  parts: Int,
  marks: Int,
  papers: Int,
}

pub ListedExam is fields.Fields

// Gives the newest first.
export query mine(user: User, db: State) -> List<ListedExam> {
  reader(user).own_exams(db).map(((id, exam)) => ListedExam {
    id,
    title: exam.question.title,
    class_name: db.class_name_of(id, exam),
    stage: exam.stage,
    parts: exam.question.parts.size,
    marks: exam.question.total_marks(),
    papers: db.papers.count_under(id),
  })
}

pub data OwnExam {
  id: Text,
  question: Question,
  stage: Stage,
  closes_at: Moment?,
  class_id: Text?,  // With none, it's for Everyone.
  class_name: Text?,
  class_warning: Text?,  // why a draft wouldn't open for its class
  sets_left: Int,        // A draft's is an estimate, since its seed is only drawn as it opens.
  credited: List<Int>,   // the positions of the parts that are credited
}

export query get(user: User, db: State, id: Text) -> OwnExam {
  claim if succeeds and db.exams.row(id) is some(asked) and asked.stage is :open {
    sets = dealing.all_sets(asked.question, asked.seed)
    result.sets_left == max(sets.size - db.papers.count_in(:under(id)), 0)
  }

  claim if succeeds { db.exams.row(id)?.credited == result.credited }

  exam = reader(user).own_exam(db, id)
  room = sets_left(exam, db.papers.count_under(id))
  OwnExam {
    id,
    question: exam.question,
    stage: exam.stage,
    closes_at: exam.closes_at,
    class_id: exam.class_id,
    class_name: db.class_name_of(id, exam),
    class_warning: if exam.stage is :draft and db.class_of(id, exam) is some(class) {
      class_problem(class, room)
    } else {
      none
    },
    sets_left: room,
    credited: exam.credited,
  }
}

// An exam that was opened by an earlier release may have more papers than sets.
fn sets_left(exam: Exam, papers: Size) -> Int {
  if exam.stage is :closed { return 0 }
  max(dealing.set_count(exam.question, exam.seed) - papers, 0)
}

fn class_problem(class: Class, sets: Int) -> Text? {
  size = class.members.size
  if size == 0 { return "{class.name} has no members yet." }
  if sets >= size { return none }
  "{class.name} has {size.with_noun("member", "members")}, but these ranges give only {sets.with_noun("set", "sets")} of numbers."
}

// Opening fixes the question and the class for good, so they have to be those that the examiner was
// looking at.
export mutation open(
  _user: User,
  id: Text,
  seen: Seen<Question>,
  class_id: Text? = none,
) -> After<Opening, ()> {
  After(Opening { id, seen, class_id, seed: Random.below(1 << 50) })
}

data Opening { id: Text, seen: Seen<Question>, class_id: Text?, seed: Int }

Opening is backend.Change {
  fn save(self, _user: User, edit db: State, edit tx: Tx) {
    exam = drafts.own_draft(db, writer(tx), @id)
    @seen.check_unchanged(exam.question)
    Seen.of(@class_id).check_unchanged(
      exam.class_id,
      message: "Who this exam is for has changed. Check that first.",
    )
    opened = Exam { ..exam, stage: :open, seed: @seed }
    var problems = readiness.problems(exam.question, @seed)
    problems.truncate(1)
    if exam.class_id is some(class_id) {
      class = writer(tx).own_class(db, class_id)
      sets = sets_left(opened, db.papers.count_under(@id))
      if class_problem(class, sets) is some(problem) { problems.push(problem) }
    }

    if not problems.is_empty() {
      fail calls.invalid("This exam isn't ready. {problems.join(" ")}")
    }

    if not opened.is_open_at(tx.now) {
      fail calls.invalid("This exam's closing time has passed. Change that first.")
    }

    db.exams.put(@id, opened)
  }
}
