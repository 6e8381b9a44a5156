// What a student does with her paper: start it, answer or reveal each part, and hand it in.
import calls
import server/backend { Tx }
import server/private_rows { Private }
import ../share/dealing
import ../share/fraction { Fraction }
import ../share/question { letter, max_parts }
import ./access { writer }
import ./marking
import ./paper { Entry, Paper }
import ./roles { Role }
import ./state { Exam, State }

// A call names its part, so one from a screen that's behind can't land on the next part.
pub type Position = Int where 0 <= it < max_parts

// Starting again changes nothing, so nobody can shop for easier numbers.
export mutation start(edit db: State, edit tx: Tx, id: Text) {
  spec has_paper = (old db).papers.row((id, old tx.user_id)) is not none
  spec may_be_dealt = may_sit(old db, old tx, id) and has_set_left(old db, id)
  claim succeeds == (is_open(old db, old tx, id) and (has_paper or may_be_dealt))
  claim if has_paper { identical(db, old db) }

  // A member is never refused for want of a set. `State.rules` proves that every change keeps the
  // first of these true.
  claim if (old db).has_set_for_each_member() and db.exams.row(id)?.class_id is not none {
    succeeds == (is_open(old db, old tx, id) and (has_paper or may_sit(old db, old tx, id)))
  }

  claim if (old db).has_set_for_each_member() { db.has_set_for_each_member() }

  // Her numbers depend on how many have started before her, and on nothing else of theirs.
  claim if succeeds and not has_paper and db.exams.row(id) is some(sat) {
    sets = dealing.all_sets(sat.question, sat.seed)
    seat = (old db).papers.count_in(:under(id))
    seat < sets.size
      and db.paper_of(id, tx.user_id)?.numbers == sets[seat]
      and changes_only_paper(old db, db, id, tx.user_id)
  }

  exam = open_exam(db, tx, id)
  if db.papers.has((id, tx.user_id)) { return }
  if not writer(tx).may_start(exam) {
    fail calls.forbidden("Only students can sit an exam, and not one that they wrote.")
  }

  deal = dealing.deal_for_seat(exam.question, exam.seed, db.papers.count_under(id))
    else fail calls.invalid("This exam has no sets of numbers left. Please ask your examiner.")
  student_email = tx.members.get(tx.user_id)?.name else panic("a caller has an account")
  blank = Paper {
    student_email,
    numbers: deal.numbers,
    true_values: deal.true_values,
    started_at: tx.now,
  }

  save(edit db, tx, id, blank)

  // A member takes the set that was kept for her, and other exams' sets are left alone.
  prove if exam.class_id is not none { db.missing_count(id) < (old db).missing_count(id) }
  prove every other: Text {
    if other != id {
      db.missing_count(other) == (old db).missing_count(other)
        and db.papers.count_in(:under(other)) == (old db).papers.count_in(:under(other))
    }
  }
}

// Nothing here looks at whether the answer is right, so no refusal can give that away.
export mutation answer(edit db: State, edit tx: Tx, id: Text, part: Position, value: Fraction) {
  claim succeeds == (may_do(old db, old tx, id, part) and is_rounded(old db, id, part, value))
  claim if succeeds {
    adds_entry(old db, db, id, tx.user_id, Entry { value, is_revealed: false })
  }

  exam = open_exam(db, tx, id)
  var own = paper_at(db, tx, id, part)
  rounding = exam.question.parts[part].rounding
  if rounding.apply(value.as_quotient()) != value {
    fail calls.invalid("Round your answer to {rounding.words}.", field: "value")
  }

  own.entries.push(Entry { value, is_revealed: false })
  save(edit db, tx, id, own)
}

// This doesn't return the value. She reads it from her paper, once the reveal has been saved there.
export mutation reveal_part(edit db: State, edit tx: Tx, id: Text, part: Position) {
  claim succeeds == may_do(old db, old tx, id, part)
  claim if succeeds {
    (old db).paper_of(id, tx.user_id)?.true_values.get(part) is some(value)
      and adds_entry(old db, db, id, tx.user_id, Entry { value, is_revealed: true })
  }

  // Whatever is saved or credited, the part that she asked to see earns her nothing.
  claim if succeeds and db.exams.row(id) is some(exam) and part < exam.question.parts.size {
    db.paper_of(id, tx.user_id) is some(saved)
      and every credited: List<Int> { marking.earned(exam.question, saved, credited, part) == 0 }
  }

  _ = open_exam(db, tx, id)
  var own = paper_at(db, tx, id, part)
  own.entries.push(Entry { value: own.true_values[part], is_revealed: true })
  save(edit db, tx, id, own)
}

export mutation hand_in(edit db: State, edit tx: Tx, id: Text) {
  claim succeeds == (is_open(old db, old tx, id) and (old db).paper_of(id, tx.user_id) is not none)
  claim if succeeds and (old db).paper_of(id, tx.user_id) is some(was) {
    db.paper_of(id, tx.user_id) == Paper { ..was, is_handed_in: true }
      and changes_only_paper(old db, db, id, tx.user_id)
  }

  _ = open_exam(db, tx, id)
  own = started_paper(db, tx, id)
  save(edit db, tx, id, Paper { ..own, is_handed_in: true })
}

fn open_exam(db: State, tx: Tx, id: Str) -> Exam {
  exam = writer(tx).released_exam(db, id)
  if not exam.is_open_at(tx.now) { fail calls.invalid("This exam has closed.") }
  exam
}

fn started_paper(db: State, tx: Tx, id: Str) -> Paper {
  writer(tx).own_paper(db, id) else fail calls.invalid("You haven't started this exam.")
}

// Returns her paper if `part` is the one that she has to do next.
fn paper_at(db: State, tx: Tx, id: Str, part: Position) -> Paper {
  own = started_paper(db, tx, id)
  if own.entries.get(part) is some(entry) {
    fail calls.invalid(
      if entry.is_revealed {
        "You've already revealed part ({letter(part)}), so it can't earn marks."
      } else {
        "You've already answered part ({letter(part)}), and that answer stands."
      }
    )
  }

  if own.is_handed_in { fail calls.invalid("You've already handed in this paper.") }
  if part >= own.true_values.size {
    fail calls.invalid("This exam has no part ({letter(part)}).")
  }

  if part > own.entries.size {
    fail calls.invalid("Do part ({letter(own.entries.size)}) first.")
  }

  own
}

fn save(edit db: State, tx: Tx, id: Str, own: Paper) {
  db.papers.put((id, tx.user_id), Private(tx.user_id, own))
}

// ## For the claims above

spec fn is_open(db: State, tx: Tx, id: Str) -> Bool {
  db.exams.row(id) is some(exam) and exam.is_open_at(tx.now)
}

spec fn may_sit(db: State, tx: Tx, id: Str) -> Bool {
  tx.role < Role.examiner.rank()
    and db.exams.row(id) is some(exam)
    and exam.examiner_id != tx.user_id
    and (exam.class_id is none or db.is_on_list(id, exam, tx.user_id))
}

spec fn has_set_left(db: State, id: Str) -> Bool {
  db.exams.row(id) is some(exam)
    and db.papers.count_in(:under(id)) < dealing.all_sets(exam.question, exam.seed).size
}

// Whether she's still working on this exam, and has just reached this part.
spec fn may_do(db: State, tx: Tx, id: Str, part: Position) -> Bool {
  is_open(db, tx, id)
    and db.paper_of(id, tx.user_id) is some(own)
    and not own.is_handed_in
    and part == own.entries.size
    and part < own.true_values.size
}

spec fn is_rounded(db: State, id: Str, part: Position, value: Fraction) -> Bool {
  db.exams.row(id)?.question.parts.get(part) is some(asked)
    and asked.rounding.gives(value.as_quotient(), value)
}

// Whether `entry` was put at the end of her paper, and nothing else changed.
spec fn adds_entry(before: State, after: State, id: Str, student_id: Str, entry: Entry) -> Bool {
  before.paper_of(id, student_id) is some(was)
    and after.paper_of(id, student_id) is some(now)
    and now.entries == was.entries + [entry]
    and was == Paper { ..now, entries: was.entries }
    and changes_only_paper(before, after, id, student_id)
}

spec fn changes_only_paper(before: State, after: State, id: Str, student_id: Str) -> Bool {
  State { names, exams, papers, classes, closed_lists, accounts } = after
  identical(names, before.names)
    and identical(exams, before.exams)
    and identical(classes, before.classes)
    and identical(closed_lists, before.closed_lists)
    and identical(accounts, before.accounts)
    and papers.differs_only_at(before.papers, (id, student_id))
}
