// Closing an exam, by hand or at a set time.
import calls { Edit }
import server/backend { Tx }
import server/jobs
import ./access { writer }
import ./state { database, Exam, State }

export mutation close_now(edit db: State, edit tx: Tx, id: Text) {
  exam = writer(tx).own_exam(db, id)
  if exam.stage is :draft { fail calls.invalid("This exam hasn't been opened yet.") }
  db.exams.put(id, Exam { ..exam, stage: :closed })
}

export mutation set_time(edit db: State, edit tx: Tx, id: Text, change: Edit<Moment?>) -> Moment? {
  exam = writer(tx).own_exam(db, id)
  if exam.stage is not :draft and not exam.is_open_at(tx.now) {
    fail calls.invalid("This exam has already closed.")
  }

  closes_at = change.over(exam.closes_at)
  if closes_at is some(moment) and moment <= tx.now {
    fail calls.invalid("That time has already passed.")
  }

  db.exams.put(id, Exam { ..exam, closes_at })
  closes_at
}

// Answers are refused from the closing time on, even if this runs late. But the working is only
// shown once the exam is saved as closed, so setting the clock back can't let anyone answer after
// that.
pub fn close_when_due() {
  jobs.when_due(database, db => db.exams.times(it => it.closes), close_if_due)
}

fn close_if_due(edit db: State, edit tx: Tx, id: Str) {
  exam = db.exams.get(id) else return
  if exam.stage is :open and not exam.is_open_at(tx.now) {
    db.exams.put(id, Exam { ..exam, stage: :closed })
  }
}
