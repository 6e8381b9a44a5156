// What a student sees: the exams that she can sit, and her own papers.
import server/backend { User }
import ./access { Caller, reader }
import ./account
import ./marked_sheet { MarkedSheet }
import ./marking
import ./paper { Paper }
import ./report { Report }
import ./sheet { Sheet }
import ./state { Exam, State }

// What's on the front of an exam, which is all that she sees before she starts.
pub data Cover {
  id: Text,
  title: Text,
  class_name: Text?,
  examiner: Text,
  parts: Int,
  marks: Int,
  closes_at: Moment?,
}

fn cover_of(db: State, id: Str, exam: Exam) -> Cover {
  Cover {
    id,
    title: exam.question.title,
    class_name: db.class_name_of(id, exam),
    examiner: account.name_of(db, exam.examiner_id),
    parts: exam.question.parts.size,
    marks: exam.question.total_marks(),
    closes_at: if exam.stage is :open { exam.closes_at } else { none },
  }
}

pub type Inside =
  | ready
  | missed
  | not_for_you
  | unfinished(Sheet)
  | finished(MarkedSheet)
  | closed(Report)

pub data MyPaper { cover: Cover, inside: Inside }

export query get(user: User, db: State, id: Text) -> MyPaper {
  claim succeeds == reader(user).may_see(db, id)
  claim if succeeds and db.exams.row(id) is some(asked) {
    match db.paper_of(id, user.id) {
      some(own) if asked.stage is :closed => result.inside is :closed(report)
        and report.is_marking_of(asked.question, own, asked.credited)
      some(own) if asked.is_over_for(own) =>
        result.inside is :finished(marked) and marked.is_marking_of(asked.question, own)
      some(own) => result.inside is :unfinished(shown)
        and shown.shows(asked.question, own.numbers, own.entries)
      none => result.inside is :ready | :missed | :not_for_you
    }
  }

  exam = reader(user).released_exam(db, id)
  inside: Inside = match reader(user).own_paper(db, id) {
    some(own) => inside_of(exam, own)
    none if not reader(user).may_start(exam) => :not_for_you
    none => if exam.stage is :open { :ready } else { :missed }
  }

  MyPaper { cover: cover_of(db, id, exam), inside }
}

fn inside_of(exam: Exam, own: Paper) -> Inside {
  claim if result is :finished(sent) { sent.is_marking_of(exam.question, own) }

  if exam.stage is :closed { return :closed(Report(exam.question, own, exam.credited)) }
  shown = Sheet(exam.question, own.numbers, own.entries)
  if not exam.is_over_for(own) { return :unfinished(shown) }
  marked = MarkedSheet(shown, marking.verdicts(exam.question, own))
  prove marked.marks.map(part => part.earned)
    == range_list(0, exam.question.parts.size).map(at => marking.earned(exam.question, own, [], at))
  :finished(marked)
}

pub type Standing = not_started | parts_done(Int) | scored(Int)

pub data ListedPaper { cover: Cover, standing: Standing }

spec fn ListedPaper.is_true_of(self, db: State, student_id: Str) -> Bool {
  exam = db.exams.row(@cover.id) else return false
  @cover.marks == exam.question.total_marks()
    and @standing == match db.paper_of(@cover.id, student_id) {
      some(own) if exam.is_over_for(own) =>
        :scored(marking.score(exam.question, own, exam.credited))
      some(own) => :parts_done(own.entries.size)
      none => :not_started
    }
}

export query list(user: User, db: State) -> List<ListedPaper> {
  // No paper of hers is left out, and nor is an exam that she could start.
  claim every id: Text {
    if db.exams.row(id) is some(exam)
        and ((db.paper_of(id, user.id) is not none and exam.stage is not :draft)
          or (exam.stage is :open
            and reader(user).may_see(db, id)
            and reader(user).may_start(exam))) {
      succeeds and result.any(row => row.cover.id == id)
    }
  }

  claim if succeeds {
    every row in result {
      row.is_true_of(db, user.id) and reader(user).may_see(db, row.cover.id)
    }
  }

  listed_papers(db, reader(user))
}

fn listed_papers(db: State, student: Caller) -> List<ListedPaper> {
  student.exams_on_offer(db).filter_map(id => listed_paper(db, student, id))
}

pub fn listed_paper(db: State, student: Caller, id: Str) -> ListedPaper? {
  exam = try student.visible_exam(db, id)
  standing: Standing = match student.own_paper(db, id) {
    some(own) if exam.is_over_for(own) => :scored(marking.score(exam.question, own, exam.credited))
    some(own) => :parts_done(own.entries.size)
    none if student.may_start(exam) => :not_started
    none => return none
  }

  ListedPaper { cover: cover_of(db, id, exam), standing }
}

// For privacy.stet: her list is the same in two states that offer her the same exams and rows.
pub proof fn rows_decide_list(student: Caller, one: State, other: State) {
  require student.has_same_offers(one, other)
  require every id in student.exams_on_offer(one) {
    identical(listed_paper(one, student, id), listed_paper(other, student, id))
  }

  claim if listed_papers(one, student) returns first
      and listed_papers(other, student) returns second {
    identical(first, second)
  }

  access.offers_decide_order(student, one, other)
  ids = student.exams_on_offer(one)
  prove identical(
    ids.map(id => listed_paper(one, student, id)),
    ids.map(id => listed_paper(other, student, id)),
  )
  prove identical(
    ids.filter_map(id => listed_paper(one, student, id)),
    ids.filter_map(id => listed_paper(other, student, id)),
  )
}
