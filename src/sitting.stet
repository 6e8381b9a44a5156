// What a student does with her paper: start it, answer or reveal each part, and hand it in.
import calls
import server/backend { Tx }
import server/private_rows { Private }
import ../share/dealing
import ../share/fraction { Fraction }
import ../share/question { letter, max_parts }
import ./access { writer }
import ./paper { Entry, Paper }
import ./state { Exam, State }

// A call names its part, so one from a screen that's behind can't land on the next part.
pub type Position = Int where 0 <= it < max_parts

// Starting again changes nothing, so nobody can shop for easier numbers.
export mutation start(edit db: State, edit tx: Tx, id: Text) {
  exam = open_exam(db, tx, id)
  if db.papers.has((id, tx.user_id)) { return }
  if not writer(tx).may_start(exam) {
    fail calls.forbidden("Only students can sit an exam, and not one that they wrote.")
  }

  deal = dealing.deal_for_seat(exam.question, exam.seed, db.papers.count_under(id))
    else panic("an exam isn't opened unless its seed gives deals")
  student_email = tx.members.get(tx.user_id)?.name else panic("a caller has an account")
  blank = Paper {
    student_email,
    numbers: deal.numbers,
    true_values: deal.true_values,
    started_at: tx.now,
  }

  save(edit db, tx, id, blank)
}

// Nothing here looks at whether the answer is right, so no refusal can give that away.
export mutation answer(edit db: State, edit tx: Tx, id: Text, part: Position, value: Fraction) {
  exam = open_exam(db, tx, id)
  var own = paper_at(db, tx, id, part)
  rounding = exam.question.parts[part].rounding
  if rounding.apply(value) != value {
    fail calls.invalid("Round your answer to {rounding.words}.", field: "value")
  }

  own.entries.push(Entry { value, is_revealed: false })
  save(edit db, tx, id, own)
}

// This doesn't return the value. She reads it from her paper, once the reveal has been saved there.
export mutation reveal_part(edit db: State, edit tx: Tx, id: Text, part: Position) {
  _ = open_exam(db, tx, id)
  var own = paper_at(db, tx, id, part)
  own.entries.push(Entry { value: own.true_values[part], is_revealed: true })
  save(edit db, tx, id, own)
}

export mutation hand_in(edit db: State, edit tx: Tx, id: Text) {
  _ = open_exam(db, tx, id)
  own = started_paper(db, tx, id)
  save(edit db, tx, id, Paper { ..own, is_handed_in: true })
}

fn open_exam(db: State, tx: Tx, id: Str) -> Exam {
  exam = access.released_exam(db, id)
  if not exam.is_open_at(tx.now) { fail calls.invalid("This exam has closed.") }
  exam
}

fn started_paper(db: State, tx: Tx, id: Str) -> Paper {
  writer(tx).own_paper(db, id) else fail calls.invalid("You haven't started this exam.")
}

// Returns her paper if `part` is the one that she has to do next.
fn paper_at(db: State, tx: Tx, id: Str, part: Position) -> Paper {
  own = started_paper(db, tx, id)
  if own.entries.get(part) is some(entry) {
    fail calls.invalid(
      if entry.is_revealed {
        "You've already revealed part ({letter(part)}), so it can't earn marks."
      } else {
        "You've already answered part ({letter(part)}), and that answer stands."
      }
    )
  }

  if own.is_handed_in { fail calls.invalid("You've already handed in this paper.") }
  if part >= own.true_values.size {
    fail calls.invalid("This exam has no part ({letter(part)}).")
  }

  if part > own.entries.size {
    fail calls.invalid("Do part ({letter(own.entries.size)}) first.")
  }

  own
}

fn save(edit db: State, tx: Tx, id: Str, own: Paper) {
  db.papers.put((id, tx.user_id), Private(tx.user_id, own))
}
