// Proves that a student's paper screen gives away no secret. Nothing calls this code. Each function
// asks for the screen, changes a secret, and asks again, and it's proved that the replies are
// equal.
import server/backend { User }
import server/private_rows { Private }
import ../share/fraction { Fraction }
import ./access { reader }
import ./my_papers
import ./paper { Paper }
import ./state { State }

// A refusal could give a secret away too, so refusals are compared as well.
type Reply<T, E> = shown(T) | refused(E)

fn reply_to<T, E>(ask: fn() -> T fails E) -> Reply<T, E> {
  :shown(ask() catch refusal { return :refused(refusal) })
}

// It makes no difference to her whether another student has a paper, or what's on it.
pub fn hides_other_papers(
  edit db: State,
  user: User,
  asked_id: Text,
  exam_id: Text,
  other_id: Text,
  other_paper: Paper,
) -> ProofOnly<Bool> fails nothing {
  claim result

  if other_id == user.id { return proof_only(true) }
  before = reply_to(() => my_papers.get(user, db, asked_id))
  db.papers.put((exam_id, other_id), Private(other_id, other_paper))
  after = reply_to(() => my_papers.get(user, db, asked_id))
  proof_only(identical(before, after))
}

// Until she has finished, it makes no difference what the true values are. So she can't tell
// whether an answer was right.
pub fn hides_true_values(
  edit db: State,
  user: User,
  exam_id: Text,
  true_values: List<Fraction>,
) -> ProofOnly<Bool> fails nothing {
  claim result

  own = reader(user).own_paper(db, exam_id) else return proof_only(true)

  // This doesn't call `is_over_for`, or a mistake there would change the rule along with the code.
  is_unfinished = db.exams.get(exam_id)?.stage == :open
    and not own.is_handed_in
    and own.entries.size < own.true_values.size
  if not is_unfinished or true_values.size != own.true_values.size { return proof_only(true) }

  before = reply_to(() => my_papers.get(user, db, exam_id))
  db.papers.put((exam_id, user.id), Private(user.id, Paper { ..own, true_values }))
  after = reply_to(() => my_papers.get(user, db, exam_id))
  proof_only(identical(before, after))
}
