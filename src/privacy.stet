// Proves that these replies give a student no secret. Nothing calls this code. Each function asks,
// changes a secret, and asks again, and it's proved that the replies are equal.
import server/backend { Tx, User }
import server/private_rows { Private }
import ../share/dealing
import ../share/fraction { Fraction, Operation }
import ../share/question { Part, Question }
import ./access { Caller, reader, writer }
import ./classes
import ./exams
import ./mark_book
import ./marking
import ./my_papers { ListedPaper, MyPaper }
import ./paper { Paper }
import ./results
import ./roles { Role }
import ./sitting { Position }
import ./state { Class, Exam, State }

// Every mutation that touches a paper. Add a case for each new one.
pub type Move = start | answer(Position, Fraction) | reveal_part(Position) | hand_in

// A refusal could give a secret away too, so refusals are compared as well.
type Reply<T, E> = shown(T) | refused(E)

fn reply_to<T, E>(ask: fn() -> T fails E) -> Reply<T, E> {
  :shown(ask() catch refusal { return :refused(refusal) })
}

fn try_out(saved: State, edit tx: Tx, id: Text, move: Move) {
  var db = copy saved

  // allow(lost-edit): Only the reply is wanted.
  match move {
    :start => sitting.start(edit db, edit tx, id)
    :answer(part, value) => sitting.answer(edit db, edit tx, id, part, value)
    :reveal_part(part) => sitting.reveal_part(edit db, edit tx, id, part)
    :hand_in => sitting.hand_in(edit db, edit tx, id)
  }
}

// Start has to tell her when the sets have run out. That depends on how many have started, and on
// how many sets work with the formulas.
fn finds_no_set(db: State, id: Text, move: Move) -> Bool {
  move is :start
    and db.exams.get(id) is some(exam)
    and dealing.deal_for_seat(exam.question, exam.seed, db.papers.count_under(id)) is none
}

// ## Other students' papers
// It makes no difference to her whether another student has a paper, or what's on it.

// Returns false if that would replace her own.
fn put_other_paper(edit db: State, own_id: Str, key: (Text, Text), other_paper: Paper) -> Bool {
  if key.1 == own_id or db.papers.get(key)?.owner == own_id { return false }
  db.papers.put(key, Private(key.1, other_paper))
  true
}

pub fn screen_hides_other_papers(
  edit db: State,
  user: User,
  asked_id: Text,
  key: (Text, Text),
  other_paper: Paper,
) -> ProofOnly<Bool> fails nothing {
  claim result

  if key.1 == user.id { return proof_only(true) }
  before = reply_to(() => my_papers.get(user, db, asked_id))
  db.papers.put(key, Private(key.1, other_paper))
  after = reply_to(() => my_papers.get(user, db, asked_id))
  proof_only(identical(before, after))
}

pub fn list_hides_other_papers(
  edit db: State,
  user: User,
  key: (Text, Text),
  other_paper: Paper,
) -> ProofOnly<Bool> fails nothing {
  claim result

  spec was = db
  before = reply_to(() => my_papers.list(user, db))
  if not put_other_paper(edit db, user.id, key, other_paper) { return proof_only(true) }
  proof my_papers.rows_decide_list(reader(user), was, db)
  after = reply_to(() => my_papers.list(user, db))
  proof_only(identical(before, after))
}

pub fn refusals_hide_other_papers(
  edit db: State,
  edit tx: Tx,
  id: Text,
  move: Move,
  key: (Text, Text),
  other_paper: Paper,
) -> ProofOnly<Bool> fails nothing {
  claim result

  if key.1 == tx.user_id { return proof_only(true) }
  before = reply_to(() => try_out(db, edit tx, id, move))
  found_no_set = finds_no_set(db, id, move)
  db.papers.put(key, Private(key.1, other_paper))
  if finds_no_set(db, id, move) != found_no_set { return proof_only(true) }
  after = reply_to(() => try_out(db, edit tx, id, move))
  proof_only(identical(before, after))
}

// These are the other queries that read papers, and they're meant for examiners.
pub fn results_hide_papers(
  edit db: State,
  user: User,
  id: Text,
  student_id: Text,
  key: (Text, Text),
  any_paper: Paper,
) -> ProofOnly<Bool> fails nothing {
  claim result

  if user.role > Role.student.rank() { return proof_only(true) }
  before = (
    reply_to(() => exams.mine(user, db)),
    reply_to(() => exams.get(user, db, id)),
    reply_to(() => results.list(user, db, id)),
    reply_to(() => results.marked_paper(user, db, id, student_id)),
    reply_to(() => mark_book.get(user, db, id)),
  )
  db.papers.put(key, Private(key.1, any_paper))
  after = (
    reply_to(() => exams.mine(user, db)),
    reply_to(() => exams.get(user, db, id)),
    reply_to(() => results.list(user, db, id)),
    reply_to(() => results.marked_paper(user, db, id, student_id)),
    reply_to(() => mark_book.get(user, db, id)),
  )
  proof_only(identical(before, after))
}

// ## Her own true values
// While the exam is open, it makes no difference what they are, apart from her verdicts once she
// has finished. So until then she can't tell whether an answer was right.

// This doesn't call `is_over_for`, or a mistake there would change the rule along with the code.
fn should_look_alike(exam: Exam, own: Paper, other_question: Question, other_paper: Paper) -> Bool {
  is_unfinished = not own.is_handed_in and own.entries.size < own.true_values.size
  exam.stage is :open
    and (is_unfinished
      or marking.verdicts(exam.question, own) == marking.verdicts(other_question, other_paper))
}

// Returns false unless her paper has this many parts, and she's not meant to notice the change.
fn put_true_values(
  edit db: State,
  student: Caller,
  exam_id: Text,
  true_values: List<Fraction>,
) -> Bool {
  own = student.own_paper(db, exam_id) else return false
  exam = db.exams.get(exam_id) else return false
  if true_values.size != own.true_values.size { return false }
  altered = Paper { ..own, true_values }
  if not should_look_alike(exam, own, exam.question, altered) { return false }
  proof if exam.is_over_for(own) {
    marking.verdicts_decide_score(exam.question, own, exam.question, altered, exam.credited)
  }

  db.papers.put((exam_id, student.id), Private(student.id, altered))
  true
}

pub fn screen_hides_true_values(
  edit db: State,
  user: User,
  asked_id: Text,
  exam_id: Text,
  true_values: List<Fraction>,
) -> ProofOnly<Bool> fails nothing {
  claim result

  before = reply_to(() => my_papers.get(user, db, asked_id))
  if not put_true_values(edit db, reader(user), exam_id, true_values) { return proof_only(true) }
  after = reply_to(() => my_papers.get(user, db, asked_id))
  proof_only(identical(before, after))
}

pub fn list_hides_true_values(
  edit db: State,
  user: User,
  exam_id: Text,
  true_values: List<Fraction>,
) -> ProofOnly<Bool> fails nothing {
  claim result

  spec was = db
  before = reply_to(() => my_papers.list(user, db))
  if not put_true_values(edit db, reader(user), exam_id, true_values) { return proof_only(true) }
  prove reader(user).has_same_offers(was, db)
  prove was.exams.row(exam_id) is some(exam)
    and was.paper_of(exam_id, user.id) is some(own)
    and db.paper_of(exam_id, user.id) is some(twin)
    and exam.is_over_for(own) == exam.is_over_for(twin)
    and if exam.is_over_for(own) {
      marking.score(exam.question, own, exam.credited)
        == marking.score(exam.question, twin, exam.credited)
    }

  prove identical(
    my_papers.listed_paper(was, reader(user), exam_id),
    my_papers.listed_paper(db, reader(user), exam_id),
  )
  prove every id in reader(user).exams_on_offer(was) {
    identical(
      my_papers.listed_paper(was, reader(user), id),
      my_papers.listed_paper(db, reader(user), id),
    )
  } by {
    cases id == exam_id
  }

  proof my_papers.rows_decide_list(reader(user), was, db)
  after = reply_to(() => my_papers.list(user, db))
  proof_only(identical(before, after))
}

pub fn refusals_hide_true_values(
  edit db: State,
  edit tx: Tx,
  id: Text,
  move: Move,
  exam_id: Text,
  true_values: List<Fraction>,
) -> ProofOnly<Bool> fails nothing {
  claim result

  before = reply_to(() => try_out(db, edit tx, id, move))
  if not put_true_values(edit db, writer(tx), exam_id, true_values) { return proof_only(true) }
  after = reply_to(() => try_out(db, edit tx, id, move))
  proof_only(identical(before, after))
}

// ## Hidden formulas
// With a part's formula, code could work a true value out again. So that makes no difference
// either.

pub data Formula { left: Int, operation: Operation, right: Int }

// Returns false unless that part's formula is meant to be hidden from her.
fn put_formula(edit db: State, student: Caller, exam_id: Text, at: Size, formula: Formula) -> Bool {
  exam = db.exams.get(exam_id) else return false
  if exam.question.shows_formulas or at >= exam.question.parts.size { return false }

  Formula { left, operation, right } = formula
  var altered = copy exam.question
  altered.parts[at] = Part { ..altered.parts[at], left, operation, right }
  if student.own_paper(db, exam_id) is some(own)
      and not should_look_alike(exam, own, altered, own) {
    return false
  }

  proof if student.own_paper(db, exam_id) is some(own) and exam.is_over_for(own) {
    marking.verdicts_decide_score(exam.question, own, altered, own, exam.credited)
  }

  db.exams.put(exam_id, Exam { ..exam, question: altered })
  true
}

pub fn screen_hides_formulas(
  edit db: State,
  user: User,
  asked_id: Text,
  exam_id: Text,
  at: Size,
  formula: Formula,
) -> ProofOnly<Bool> fails nothing {
  claim result

  before = reply_to(() => my_papers.get(user, db, asked_id))
  if not put_formula(edit db, reader(user), exam_id, at, formula) { return proof_only(true) }
  after = reply_to(() => my_papers.get(user, db, asked_id))
  proof_only(identical(before, after))
}

pub fn list_hides_formulas(
  edit db: State,
  user: User,
  exam_id: Text,
  at: Size,
  formula: Formula,
) -> ProofOnly<Bool> fails nothing {
  claim result

  spec was = db
  before = reply_to(() => my_papers.list(user, db))
  if not put_formula(edit db, reader(user), exam_id, at, formula) { return proof_only(true) }
  prove every id in reader(user).exams_on_offer(was) {
    identical(
      my_papers.listed_paper(was, reader(user), id),
      my_papers.listed_paper(db, reader(user), id),
    )
  }

  proof my_papers.rows_decide_list(reader(user), was, db)
  after = reply_to(() => my_papers.list(user, db))
  proof_only(identical(before, after))
}

pub fn refusals_hide_formulas(
  edit db: State,
  edit tx: Tx,
  id: Text,
  move: Move,
  exam_id: Text,
  at: Size,
  formula: Formula,
) -> ProofOnly<Bool> fails nothing {
  claim result

  before = reply_to(() => try_out(db, edit tx, id, move))
  found_no_set = finds_no_set(db, id, move)
  if not put_formula(edit db, writer(tx), exam_id, at, formula) { return proof_only(true) }
  if finds_no_set(db, id, move) != found_no_set { return proof_only(true) }
  after = reply_to(() => try_out(db, edit tx, id, move))
  proof_only(identical(before, after))
}

// ## Classmates
// It makes no difference to her who else is in a class, or on a closed exam's list.

// The key is a class's id, or a closed exam's. Its members are replaced by those of `source`.
pub data ListChange { is_closed: Bool, key: Text, source: Class }

// Returns false if that would add her or remove her.
fn put_members(edit db: State, own_id: Str, change: ListChange) -> Bool {
  ListChange { is_closed, key, source } = change
  class = (if is_closed { db.closed_lists.get(key) } else { db.classes.get(key) }) else return false
  altered = Class { ..class, members: source.members }
  if has_her(db, own_id, class) != has_her(db, own_id, altered) { return false }
  if is_closed { db.closed_lists.put(key, altered) } else { db.classes.put(key, altered) }
  true
}

fn has_her(db: State, own_id: Str, class: Class) -> Bool {
  class.members.any(spelling => db.accounts.get(spelling) == own_id)
}

pub fn screen_hides_classmates(
  edit db: State,
  user: User,
  asked_id: Text,
  change: ListChange,
) -> ProofOnly<Bool> fails nothing {
  claim result

  before = reply_to(() => my_papers.get(user, db, asked_id))
  if not put_members(edit db, user.id, change) { return proof_only(true) }
  after = reply_to(() => my_papers.get(user, db, asked_id))
  proof_only(identical(before, after))
}

pub fn list_hides_classmates(edit db: State, user: User, change: ListChange) -> ProofOnly<Bool>
    fails nothing {
  claim result

  spec was = db
  before = reply_to(() => my_papers.list(user, db))
  if not put_members(edit db, user.id, change) { return proof_only(true) }
  proof my_papers.rows_decide_list(reader(user), was, db)
  after = reply_to(() => my_papers.list(user, db))
  proof_only(identical(before, after))
}

pub fn refusals_hide_classmates(
  edit db: State,
  edit tx: Tx,
  id: Text,
  move: Move,
  change: ListChange,
) -> ProofOnly<Bool> fails nothing {
  claim result

  before = reply_to(() => try_out(db, edit tx, id, move))
  if not put_members(edit db, tx.user_id, change) { return proof_only(true) }
  after = reply_to(() => try_out(db, edit tx, id, move))
  proof_only(identical(before, after))
}

// These are the other queries that read a class's members.
pub fn examiners_queries_hide_classmates(
  edit db: State,
  user: User,
  id: Text,
  change: ListChange,
) -> ProofOnly<Bool> fails nothing {
  claim result

  if user.role > Role.student.rank() { return proof_only(true) }
  before = (
    reply_to(() => classes.mine(user, db)),
    reply_to(() => classes.get(user, db, id)),
    reply_to(() => classes.members(user, db, id)),
    reply_to(() => exams.get(user, db, id)),
    reply_to(() => results.list(user, db, id)),
    reply_to(() => mark_book.get(user, db, id)),
  )
  if not put_members(edit db, user.id, change) { return proof_only(true) }
  after = (
    reply_to(() => classes.mine(user, db)),
    reply_to(() => classes.get(user, db, id)),
    reply_to(() => classes.members(user, db, id)),
    reply_to(() => exams.get(user, db, id)),
    reply_to(() => results.list(user, db, id)),
    reply_to(() => mark_book.get(user, db, id)),
  )
  proof_only(identical(before, after))
}

// ## Another class's exam
// It makes no difference to an outsider whether the exam exists.

// Returns false unless it's for a class that she isn't in, and she has no paper and didn't set it.
fn remove_others_exam(edit db: State, own_id: Str, id: Text) -> Bool {
  exam = db.exams.get(id) else return false
  if exam.class_id is none or exam.examiner_id == own_id or db.papers.has((id, own_id)) {
    return false
  }

  if db.class_of(id, exam) is some(class) and has_her(db, own_id, class) { return false }
  db.exams.remove(id)
  true
}

pub fn screen_hides_others_exams(edit db: State, user: User, id: Text) -> ProofOnly<Bool>
    fails nothing {
  claim result

  before = reply_to(() => my_papers.get(user, db, id))
  if not remove_others_exam(edit db, user.id, id) { return proof_only(true) }
  after = reply_to(() => my_papers.get(user, db, id))
  proof_only(identical(before, after))
}

pub fn refusals_hide_others_exams(
  edit db: State,
  edit tx: Tx,
  id: Text,
  move: Move,
) -> ProofOnly<Bool> fails nothing {
  claim result

  before = reply_to(() => try_out(db, edit tx, id, move))
  if not remove_others_exam(edit db, tx.user_id, id) { return proof_only(true) }
  after = reply_to(() => try_out(db, edit tx, id, move))
  proof_only(identical(before, after))
}
