// The rules that `State.rules` applies to every change. Under each heading come the rules, and then
// the conditions that they use. `all_changes` gives each row that changed, as it was and as it is,
// with none for one that wasn't there or has gone.
//
// There are three kinds:
// - `keeps_rule` checks a rule as each change is saved, and the `proved require` after it has the
//   prover show that no call or job can break it. Use this kind. Each rule spells out both lines,
//   since with a helper `stet prove` and `stet review` would see one rule in place of them all.
// - `guard_rule` only checks. That's for the rule about addresses, since a proof doesn't know that
//   the user whom Stet's sign-in hands us is one of its accounts.
// - A `proved require` by itself only proves. That's for the rules about sets of numbers, since
//   checking them would mean dealing again and reading all of an exam's papers.
part of state

// ## Accounts

fn account_rules(before: State, after: State, edit tx: saved_state.Tx) {
  State { names, accounts, .. } = after

  only_own_name = names.all_changes(before.names, (member_id, _, _) => member_id == tx.user_id)
  kept_own_name = tx.keeps_rule(
    "only an examiner can set someone else's name",
    only_own_name or tx.role >= Role.examiner.rank(),
  )
  proved require kept_own_name

  true_addresses = accounts.all_changes(before.accounts, (spelling, was, account_id) => {
    was is none and is_address_of(spelling, account_id, tx.members)
  })

  tx.guard_rule("an address is only given to its own account, and for good", true_addresses)
}

fn is_address_of(spelling: Str, account_id: Text?, people: members.Members) -> Bool {
  account_id is some(id)
    and people.get(id) is some(person)
    and addresses.mailbox_of(addresses.key_of(person.name)) == addresses.mailbox_of(spelling)
}

// ## Exams

fn exam_rules(before: State, after: State, edit tx: saved_state.Tx) {
  State { exams, closed_lists, .. } = after

  own_exams = exams.all_changes(before.exams, (_, was, exam) => {
    is_by_its_examiner(was?.examiner_id, exam?.examiner_id, tx.user_id, tx.role)
      or is_closing_on_time(was, exam, tx.now)
      or is_closing_for_leaver(was, exam, tx.role, tx.members)
  })

  kept_own_exams = tx.keeps_rule("only its examiner changes an exam", own_exams)
  proved require kept_own_exams

  ready = exams.all_changes(before.exams, (_, was, exam) => is_ready_if_opening(was, exam))
  kept_ready = tx.keeps_rule("an exam is only opened once it's ready", ready)
  proved require kept_ready

  has_members =
    exams.all_changes(before.exams, (_, was, exam) => has_members_if_opening(was, exam, after))
  kept_has_members = tx.keeps_rule("an exam doesn't open for an empty class", has_members)
  proved require kept_has_members

  fixed = exams.all_changes(before.exams, (_, was, exam) => keeps_its_question(was, exam))
  kept_fixed = tx.keeps_rule("an opened exam's question stays as it is", fixed)
  proved require kept_fixed

  for_own_class =
    exams.all_changes(before.exams, (_, was, exam) => is_set_for_own_class(was, exam, after))
  kept_for_own_class =
    tx.keeps_rule("only a draft is set for a class, which is its examiner's", for_own_class)
  proved require kept_for_own_class

  forward = exams.all_changes(before.exams, (_, was, exam) => moves_forward(was, exam))
  kept_forward = tx.keeps_rule("an exam never goes back a stage", forward)
  proved require kept_forward

  listed = exams.all_changes(before.exams, (id, _, _) => keeps_list_if_closing(before, after, id))
    and closed_lists.all_changes(before.closed_lists, (id, _, _) => is_closing(before, after, id))

  kept_listed = tx.keeps_rule("a closed exam keeps its class's list as it stood", listed)
  proved require kept_listed

  closed_first =
    exams.all_changes(before.exams, (_, was, exam) => is_closed_if_crediting(was, exam, tx.now))
  kept_closed_first = tx.keeps_rule("credits only change once an exam has closed", closed_first)
  proved require kept_closed_first
}

// For an exam or a class, given its examiner's id before and after the change.
fn is_by_its_examiner(old_id: Text?, new_id: Text?, user_id: Str, rank: Int) -> Bool {
  rank >= Role.examiner.rank()
    and (old_id else user_id) == user_id
    and (new_id else user_id) == user_id
}

fn is_closing_on_time(old_exam: Exam?, new_exam: Exam?, now: Moment) -> Bool {
  was = old_exam else return false
  was.stage is :open and not was.is_open_at(now) and new_exam == Exam { ..was, stage: :closed }
}

fn is_closing_for_leaver(
  old_exam: Exam?,
  new_exam: Exam?,
  rank: Int,
  people: members.Members,
) -> Bool {
  was = old_exam else return false
  examiner = people.get(was.examiner_id) else return false
  rank >= Role.admin.rank()
    and (examiner.disabled or examiner.role < Role.examiner.rank())
    and was.stage is :open
    and new_exam == Exam { ..was, stage: :closed }
}

fn is_ready_if_opening(old_exam: Exam?, new_exam: Exam?) -> Bool {
  exam = new_exam else return true
  is_opening = (old_exam?.stage else :draft) is :draft and exam.stage is not :draft
  not is_opening or readiness.problems(exam.question, exam.seed).is_empty()
}

fn has_members_if_opening(old_exam: Exam?, new_exam: Exam?, db: State) -> Bool {
  if old_exam?.stage is some(:open | :closed) or new_exam?.stage == :draft { return true }
  class_id = new_exam?.class_id else return true
  db.classes.get(class_id) is some(class) and not class.members.is_empty()
}

fn keeps_its_question(old_exam: Exam?, new_exam: Exam?) -> Bool {
  was = old_exam else return true
  was.stage is :draft
    or (new_exam is some(exam) and exam.question == was.question and exam.seed == was.seed)
}

fn is_set_for_own_class(old_exam: Exam?, new_exam: Exam?, db: State) -> Bool {
  exam = new_exam else return true
  if old_exam is some(was) and was.class_id == exam.class_id { return true }
  if old_exam?.stage is some(:open | :closed) { return false }
  class_id = exam.class_id else return true
  db.classes.get(class_id)?.examiner_id == exam.examiner_id
}

fn moves_forward(old_exam: Exam?, new_exam: Exam?) -> Bool {
  (some(was), some(exam)) = (old_exam, new_exam) else return true
  Int(exam.stage) >= Int(was.stage)
}

fn keeps_list_if_closing(before: State, after: State, id: Str) -> Bool {
  if not is_closing(before, after, id) { return true }
  class_id = before.exams.get(id)?.class_id else return true
  class = before.classes.get(class_id) else return true
  after.closed_lists.get(id) == class
}

fn is_closing(before: State, after: State, id: Str) -> Bool {
  before.exams.get(id)?.stage == :open and after.exams.get(id)?.stage == :closed
}

fn is_closed_if_crediting(old_exam: Exam?, new_exam: Exam?, now: Moment) -> Bool {
  exam = new_exam else return true
  was = old_exam else return exam.credited.is_empty()
  exam.credited == was.credited
    or (was.stage is not :draft and not was.is_open_at(now) and exam.stage is :closed)
}

// ## Papers

fn paper_rules(before: State, after: State, edit tx: saved_state.Tx) {
  State { exams, papers, .. } = after

  own_papers = papers.all_changes(before.papers, (key, _, row) => {
    key.1 == tx.user_id and row?.owner == tx.user_id
  })

  kept_own_papers = tx.keeps_rule("only its student writes on a paper", own_papers)
  proved require kept_own_papers

  in_time = papers.all_changes(before.papers, (key, _, _) => {
    exams.get(key.0) is some(exam) and exam.is_open_at(tx.now)
  })

  kept_in_time = tx.keeps_rule("a paper only changes while its exam is open", in_time)
  proved require kept_in_time

  for_member = papers.all_changes(before.papers, (key, was, _) => {
    was is not none or is_for_member(before, key.0, key.1)
  })

  kept_for_member = tx.keeps_rule("only a member is dealt a paper for a class's exam", for_member)
  proved require kept_for_member

  fair = papers.all_changes(before.papers, (key, was, row) => {
    was is not none or is_fairly_dealt(contents(row), exams.get(key.0), tx.user_id, tx.role)
  })

  kept_fair = tx.keeps_rule("a new paper is a student's, and has its true values", fair)
  proved require kept_fair

  blank = papers.all_changes(
    before.papers,
    (_, was, row) => was is not none or starts_blank(contents(row)),
  )
  kept_blank = tx.keeps_rule("a new paper is blank", blank)
  proved require kept_blank

  in_range = papers.all_changes(before.papers, (key, was, row) => {
    was is not none or has_numbers_in_range(contents(row), exams.get(key.0))
  })

  kept_in_range = tx.keeps_rule("a new paper's numbers are within their ranges", in_range)
  proved require kept_in_range

  final =
    papers.all_changes(before.papers, (_, was, row) => only_grows(contents(was), contents(row)))
  kept_final = tx.keeps_rule("nothing on a paper is changed or taken back", final)
  proved require kept_final

  honest = papers.all_changes(
    before.papers,
    (_, was, row) => reveals_true_values(contents(was), contents(row)),
  )
  kept_honest = tx.keeps_rule("a reveal holds its part's true value", honest)
  proved require kept_honest
}

fn contents(row: Private<Paper>?) -> Paper? {
  stored = try row
  stored.read(private_rows.read_as(stored.owner))
}

// This doesn't call `admits`, or a mistake there would change the rule along with the code.
fn is_for_member(db: State, exam_id: Str, student_id: Str) -> Bool {
  exam = db.exams.get(exam_id) else return false
  class_id = exam.class_id else return true
  class = db.classes.get(class_id) else return false
  class.members.any(spelling => db.accounts.get(spelling) == student_id)
}

fn is_fairly_dealt(new_paper: Paper?, its_exam: Exam?, user_id: Str, rank: Int) -> Bool {
  (some(dealt), some(exam)) = (new_paper, its_exam) else return false
  rank < Role.examiner.rank()
    and exam.examiner_id != user_id
    and exam.question.is_solution(dealt.numbers, dealt.true_values)
}

fn starts_blank(new_paper: Paper?) -> Bool {
  new_paper is some(dealt) and dealt.entries.is_empty() and not dealt.is_handed_in
}

fn has_numbers_in_range(new_paper: Paper?, its_exam: Exam?) -> Bool {
  (some(dealt), some(exam)) = (new_paper, its_exam) else return false
  dealing.are_in_range(exam.question.givens, dealt.numbers)
}

// This is what stops a second screen from answering a part that the first has revealed.
fn only_grows(old_paper: Paper?, new_paper: Paper?) -> Bool {
  was = old_paper else return true
  now = new_paper else return false
  if was.is_handed_in { return now == was }
  now.entries.size >= was.entries.size
    and was == Paper { ..now, entries: now.entries[..was.entries.size], is_handed_in: false }
}

fn reveals_true_values(old_paper: Paper?, new_paper: Paper?) -> Bool {
  now = new_paper else return true
  every at in (old_paper?.entries.size else 0)..now.entries.size {
    not now.entries[at].is_revealed or now.entries[at].value == now.true_values[at]
  }
}

// ## Classes

fn class_rules(before: State, after: State, edit tx: saved_state.Tx) {
  State { exams, classes, .. } = after

  own_classes = classes.all_changes(before.classes, (_, was, class) => {
    is_by_its_examiner(was?.examiner_id, class?.examiner_id, tx.user_id, tx.role)
  })

  kept_own_classes = tx.keeps_rule("only its examiner changes a class", own_classes)
  proved require kept_own_classes

  in_use = classes.all_changes(before.classes, (id, _, class) => {
    class is not none
      or (after.exams_for(id, :draft).is_empty() and after.exams_for(id, :open).is_empty())
  })

  kept_in_use = tx.keeps_rule("a class stays while a draft or an open exam is set for it", in_use)
  proved require kept_in_use

  not_late = classes.all_changes(before.classes, (id, was, _) => {
    was is none or after.exams_for(id, :open).all(exam_id => is_in_time(exams.get(exam_id), tx.now))
  })

  kept_not_late =
    tx.keeps_rule("a change to a class doesn't reach an exam whose time is up", not_late)
  proved require kept_not_late
}

fn is_in_time(exam: Exam?, now: Moment) -> Bool { exam is some(open) and open.is_open_at(now) }

// ## Sets of numbers
// `has_set_for_each_member` is in membership.stet, since the claims on sitting use it too.

// Whether each exam with n papers has dealt nothing but its first n sets.
spec fn State.is_dealt_in_order(self) -> Bool {
  every exam_id: Text {
    every student_id: Text {
      if @paper_of(exam_id, student_id) is some(dealt) {
        @exams.row(exam_id) is some(exam)
          and exam.stage is not :draft
          and dealing.is_among_first(exam.question, exam.seed, @paper_count(exam_id), dealt.numbers)
      }
    }
  }
}

pub proof fn new_state_is_dealt_in_order() { claim State {}.is_dealt_in_order() }

spec fn State.paper_count(self, exam_id: Str) -> Int { @papers.count_in(:under(exam_id)) }

// Whether each new paper's numbers differ from those of its exam's other papers.
spec fn deals_personal_numbers(before: State, after: State) -> Bool {
  every exam_id: Text {
    every newcomer_id: Text {
      if before.paper_of(exam_id, newcomer_id) is none
          and after.paper_of(exam_id, newcomer_id) is some(dealt) {
        every other_id: Text {
          other_id == newcomer_id or after.paper_of(exam_id, other_id)?.numbers != dealt.numbers
        }
      }
    }
  }
}
