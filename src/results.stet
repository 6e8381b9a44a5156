// What an examiner sees of the papers for their own exam.
import calls
import fields
import server/backend { User }
import ./access { reader }
import ./account
import ./addresses { Spelling }
import ./marking { Verdict }
import ./report { Report }
import ./roles { Role }
import ./state { Exam, State }

pub type Attendance = started | not_started | absent

// Until a paper is finished, it has no score and no verdicts. A member with no paper has only her
// address, and her name if she has an account.
pub data PaperResult {
  attendance: Attendance,
  student_id: Text? = none,
  student: Text,
  email: Text,
  started_at: Moment? = none,
  parts_done: Int = 0,
  score: Int? = none,
  verdicts: List<Verdict> = [],
}

pub PaperResult is fields.Fields

spec fn PaperResult.is_true_of(self, db: State, exam_id: Str) -> Bool {
  exam = db.exams.row(exam_id) else return false
  student_id = @student_id
    else return db.is_missing(exam_id, @email)
      and @attendance == (if exam.stage is :closed { :absent } else { :not_started })
      and @score is none
      and @verdicts.is_empty()

  written = db.paper_of(exam_id, student_id) else return false
  if @attendance is not :started { return false }
  if @email != written.student_email or @parts_done != written.entries.size { return false }
  if not exam.is_over_for(written) { return @score is none and @verdicts.is_empty() }
  @score == marking.score(exam.question, written, exam.credited)
    and @verdicts == marking.verdicts(exam.question, written)
}

spec fn is_its_examiner(user: User, db: State, exam_id: Str) -> Bool {
  user.role > Role.student.rank() and db.exams.row(exam_id)?.examiner_id == user.id
}

export query list(user: User, db: State, id: Text) -> List<PaperResult> {
  claim succeeds == is_its_examiner(user, db, id)
  claim if succeeds {
    every row in result { row.is_true_of(db, id) }
  }

  // Nobody is left out, or listed twice.
  claim if succeeds {
    result.size == db.papers.count_in(:under(id)) + db.missing_count(id)
      and every student_id: Text {
        if db.papers.row((id, student_id)) is not none {
          result.any(row => row.student_id == student_id)
        }
      }
  }

  claim if succeeds {
    every spelling: Spelling {
      if db.is_missing(id, spelling) {
        result.any(row => row.student_id is none and row.email == spelling)
      }
    }
  }

  exam = reader(user).own_exam(db, id)
  var results = List<PaperResult>()
  for key in db.papers.all().under(id).keys() {
    student_id = key.1
    written = reader(user).paper_to_mark(db, id, student_id)
    var row = PaperResult {
      attendance: :started,
      student_id,
      student: account.name_of(db, student_id),
      email: written.student_email,
      started_at: written.started_at,
      parts_done: written.entries.size,
    }

    if exam.is_over_for(written) {
      row.score = marking.score(exam.question, written, exam.credited)
      row.verdicts = marking.verdicts(exam.question, written)
    }

    results.push(row)
  }

  results + missing_members(db, id, exam)
}

fn missing_members(db: State, id: Str, exam: Exam) -> List<PaperResult> {
  proved require db.exams.row(id) == exam
  claim result.size == db.missing_count(id)
  claim every row in result { row.student_id is none and row.is_true_of(db, id) }
  claim every spelling: Spelling {
    if db.is_missing(id, spelling) { result.any(row => row.email == spelling) }
  }

  if exam.stage is :draft { return [] }
  class = db.class_of(id, exam) else return []
  attendance: Attendance = if exam.stage is :closed { :absent } else { :not_started }
  db.without_paper(id, class.members).map(spelling => PaperResult {
    attendance,
    student: account.name_at(db, spelling) else "",
    email: spelling,
  })
}

pub data StudentReport { student: Text, title: Text, report: Report }

export query marked_paper(user: User, db: State, id: Text, student_id: Text) -> StudentReport {
  claim if db.exams.row(id) is some(asked) and db.paper_of(id, student_id) is some(sat) {
    succeeds == (is_its_examiner(user, db, id) and asked.is_over_for(sat))
      and if succeeds {
        result.report.is_marking_of(asked.question, sat, asked.credited)
      }
  } else {
    fails
  }

  exam = reader(user).own_exam(db, id)
  written = reader(user).paper_to_mark(db, id, student_id)
  if not exam.is_over_for(written) { fail calls.invalid("This paper isn't finished yet.") }
  StudentReport {
    student: account.name_of(db, student_id),
    title: exam.question.title,
    report: Report(exam.question, written, exam.credited),
  }
}
