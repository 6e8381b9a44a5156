// A class's scores in all of its closed exams.
import fields
import server/backend { User }
import ./access { Caller, reader }
import ./account
import ./addresses { mailbox_of, Spelling }
import ./marking
import ./state { Exam, State }

pub data MarkBook { exams: List<BookExam>, rows: List<BookRow> }

pub data BookExam { id: Text, title: Text, marks: Int }

// A cell is blank if she isn't in that exam's results.
pub type Cell = scored(Int) | absent | blank

// She has no total until she has sat an exam, and no name until she has an account.
pub data BookRow { student: Text, email: Text, cells: List<Cell>, total: Int?, out_of: Int? }

pub BookRow is fields.Fields

export query get(user: User, db: State, id: Text) -> MarkBook {
  claim if succeeds { reader(user).keeps_class(db, id) }
  claim if succeeds {
    result.exams.map(exam => exam.id) == db.exams_for(id, :closed)
      and db.classes.row(id)?.members == result.rows.map(row => row.email)
      and (every exam in result.exams {
        db.exams.row(exam.id)?.question.total_marks() == exam.marks
      })
      and every row in result.rows {
        row.adds_up(result.exams)
          and every at, cell in row.cells { cell.is_true_of(db, result.exams[at].id, row.email) }
      }
  }

  class = reader(user).own_class(db, id)
  ids = db.exams_for(id, :closed)
  exams = ids.map(exam_id => heading(exam_id, reader(user).own_exam(db, exam_id)))
  columns = ids.map(exam_id => column(db, reader(user), exam_id, class.members))
  rows = List.filled_by(class.members.size, at => {
    row_for(db, class.members[at], exams, columns.map(cells => cells[at]))
  })

  MarkBook { exams, rows }
}

fn heading(id: Str, exam: Exam) -> BookExam {
  BookExam { id, title: exam.question.title, marks: exam.question.total_marks() }
}

fn column(db: State, examiner: Caller, id: Str, members: [Spelling]) -> List<Cell> {
  proved require db.exams.row(id)?.stage == :closed
  claim if succeeds {
    result.size == members.size
      and every at, cell in result { cell.is_true_of(db, id, members[at]) }
  }

  exam = examiner.own_exam(db, id)

  // She may have been removed since, and pasted in another spelling.
  missing = db.without_paper(id, db.class_of(id, exam)?.members else [])
  absent = Set.of(missing.map(spelling => mailbox_of(spelling)))
  members.map(spelling => {
    if db.accounts.get(spelling) is some(student_id) and db.papers.has((id, student_id)) {
      written = examiner.paper_to_mark(db, id, student_id)
      Cell.scored(marking.score(exam.question, written, exam.credited))
    } else if absent.has(mailbox_of(spelling)) {
      :absent
    } else {
      :blank
    }
  })
}

fn row_for(db: State, spelling: Str, exams: [BookExam], cells: List<Cell>) -> BookRow {
  require cells.size == exams.size
  claim result.email == spelling and result.cells == cells and result.adds_up(exams)

  var total: Int? = none, out_of: Int? = none
  for at, cell in cells {
    if cell is :scored(score) {
      total = (total else 0) + score
      out_of = (out_of else 0) + exams[at].marks
    }
  }

  student = account.name_at(db, spelling) else ""
  BookRow { student, email: spelling, cells, total, out_of }
}

// ## For the claims above

spec fn Cell.is_true_of(self, db: State, exam_id: Str, spelling: Str) -> Bool {
  exam = db.exams.row(exam_id) else return false
  if db.accounts.row(spelling) is some(student_id)
      and db.paper_of(exam_id, student_id) is some(written) {
    return self == :scored(marking.score(exam.question, written, exam.credited))
  }

  is_absent = any listed: Spelling {
    db.is_missing(exam_id, listed) and mailbox_of(listed) == mailbox_of(spelling)
  }

  self == if is_absent { :absent } else { :blank }
}

spec fn BookRow.adds_up(self, exams: [BookExam]) -> Bool {
  if @cells.size != exams.size { return false }
  if not @cells.any(cell => cell is :scored(_)) { return @total is none and @out_of is none }
  @total == @cells.sum(cell => if cell is :scored(score) { score } else { 0 })
    and @out_of == range_list(0, exams.size)
      .sum(at => if @cells[at] is :scored(_) { exams[at].marks } else { 0 })
}
