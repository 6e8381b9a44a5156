// What an examiner sees of the papers for their own exam.
import calls
import fields
import server/backend { User }
import ./access { reader }
import ./account
import ./marking { Verdict }
import ./report { Report }
import ./state { State }

// Until a paper is finished, it has no score and no verdicts.
pub data PaperResult {
  student_id: Text,
  student: Text,
  email: Text,
  started_at: Moment,
  parts_done: Int,
  score: Int? = none,
  verdicts: List<Verdict> = [],
}

pub PaperResult is fields.Fields

export query list(user: User, db: State, id: Text) -> List<PaperResult> {
  exam = reader(user).own_exam(db, id)
  var results = List<PaperResult>()
  for key in db.papers.all().under(id).keys() {
    student_id = key.1
    written = reader(user).paper_to_mark(db, id, student_id)
    var row = PaperResult {
      student_id,
      student: account.name_of(db, student_id),
      email: written.student_email,
      started_at: written.started_at,
      parts_done: written.entries.size,
    }

    if exam.is_over_for(written) {
      row.score = marking.score(exam.question, written)
      row.verdicts = marking.verdicts(exam.question, written)
    }

    results.push(row)
  }

  results
}

pub data StudentReport { student: Text, title: Text, report: Report }

export query marked_paper(user: User, db: State, id: Text, student_id: Text) -> StudentReport {
  exam = reader(user).own_exam(db, id)
  written = reader(user).paper_to_mark(db, id, student_id)
  if not exam.is_over_for(written) { fail calls.invalid("This paper isn't finished yet.") }
  StudentReport {
    student: account.name_of(db, student_id),
    title: exam.question.title,
    report: Report(exam.question, written),
  }
}
