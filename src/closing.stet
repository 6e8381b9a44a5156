// Closing an exam, by hand or at a set time.
import calls { Edit }
import server/backend { Staff, Tx }
import server/jobs
import ./access { writer }
import ./roles { Role }
import ./state { database, Exam, State }

export mutation close_now(edit db: State, edit tx: Tx, id: Text) {
  exam = writer(tx).own_exam(db, id)
  if exam.stage is :draft { fail calls.invalid("This exam hasn't been opened yet.") }
  close(edit db, id)
}

// Every way of closing an exam comes here.
fn close(edit db: State, id: Str) {
  exam = db.exams.get(id) else return
  if exam.stage is not :open { return }
  if db.class_of(id, exam) is some(class) { db.closed_lists.put(id, class) }
  db.exams.put(id, Exam { ..exam, stage: :closed })
}

// For an examiner who has been disabled or made a student.
export mutation close_all_of(_: Staff, edit db: State, edit tx: Tx, examiner_id: Text) {
  claim succeeds
    == ((old tx).role >= Role.admin.rank()
      and (old tx).members.get(examiner_id) is some(leaver)
      and (leaver.disabled or leaver.role < Role.examiner.rank()))

  claim if succeeds and (old tx).members.get(examiner_id) is some(leaver) {
    every id: Text {
      db.exams.row(id) == match (old db).exams.row(id) {
        some(was) if was.examiner_id == leaver.id and was.stage is :open =>
          some(Exam { ..was, stage: :closed })
        unchanged => unchanged
      }
    }
  }

  person = tx.members.get(examiner_id) else fail calls.not_found("There's no such person.")
  writer(tx).check_may_close_for(person)
  ids = writer(tx).exams_to_close(db, person)
  for done, id in ids {
    invariant every key: Text {
      db.exams.row(key) == match (old db).exams.row(key) {
        some(was) if ids[..done].has(key) => some(Exam { ..was, stage: :closed })
        unchanged => unchanged
      }
    }

    close(edit db, id)
  }
}

export mutation set_time(edit db: State, edit tx: Tx, id: Text, change: Edit<Moment?>) -> Moment? {
  exam = writer(tx).own_exam(db, id)
  if exam.stage is not :draft and not exam.is_open_at(tx.now) {
    fail calls.invalid("This exam has already closed.")
  }

  closes_at = change.over(exam.closes_at)
  if closes_at is some(moment) and moment <= tx.now {
    fail calls.invalid("That time has already passed.")
  }

  db.exams.put(id, Exam { ..exam, closes_at })
  closes_at
}

// Answers are refused from the closing time on, even if this runs late. But the working is only
// shown once the exam is saved as closed, so setting the clock back can't let anyone answer after
// that.
pub fn close_when_due() {
  jobs.when_due(database, db => db.exams.times(it => it.closes), close_if_due)
}

pub fn close_if_due(edit db: State, edit tx: Tx, id: Str) {
  exam = db.exams.get(id) else return
  if not exam.is_open_at(tx.now) { close(edit db, id) }
}

// Call this before changing a class. The job may run late, as after a restart, and an exam has to
// keep the list that stood at its closing time.
pub fn close_due_exams_of(edit db: State, edit tx: Tx, class_id: Str) {
  ids = db.exams_for(class_id, :open)
  for done, id in ids {
    invariant every key: Text {
      if ids[..done].has(key)
          and (old db).exams.row(key) is some(was)
          and not was.is_open_at(tx.now) {
        db.exams.row(key) == Exam { ..was, stage: :closed }
          and if (old db).classes.row(class_id) is some(class) { db.closed_lists.row(key) == class }
      } else {
        identical(db.exams.row(key), (old db).exams.row(key))
          and identical(db.closed_lists.row(key), (old db).closed_lists.row(key))
      }
    }

    close_if_due(edit db, edit tx, id)
  }
}
