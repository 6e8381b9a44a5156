// The tests behind `State.rules`. Each is given a row as it was before a change and as it is after,
// which is none if the row wasn't there.
part of state

// ## Exams

fn is_by_its_examiner(was: Exam?, exam: Exam?, user_id: Str, rank: Int) -> Bool {
  rank >= Role.examiner.rank()
    and (was?.examiner_id else user_id) == user_id
    and (exam?.examiner_id else user_id) == user_id
}

fn is_closing_on_time(old_exam: Exam?, new_exam: Exam?, now: Moment) -> Bool {
  was = old_exam else return false
  was.stage is :open and not was.is_open_at(now) and new_exam == Exam { ..was, stage: :closed }
}

fn is_closing_for_leaver(
  old_exam: Exam?,
  new_exam: Exam?,
  rank: Int,
  people: members.Members,
) -> Bool {
  was = old_exam else return false
  examiner = people.get(was.examiner_id) else return false
  rank >= Role.admin.rank()
    and (examiner.disabled or examiner.role < Role.examiner.rank())
    and was.stage is :open
    and new_exam == Exam { ..was, stage: :closed }
}

fn is_ready_if_opening(old_exam: Exam?, new_exam: Exam?) -> Bool {
  exam = new_exam else return true
  is_opening = (old_exam?.stage else :draft) is :draft and exam.stage is not :draft
  not is_opening or readiness.problems(exam.question, exam.seed).is_empty()
}

fn keeps_its_question(old_exam: Exam?, new_exam: Exam?) -> Bool {
  was = old_exam else return true
  was.stage is :draft
    or (new_exam is some(exam) and exam.question == was.question and exam.seed == was.seed)
}

fn moves_forward(old_exam: Exam?, new_exam: Exam?) -> Bool {
  (some(was), some(exam)) = (old_exam, new_exam) else return true
  Int(exam.stage) >= Int(was.stage)
}

fn is_closed_if_crediting(old_exam: Exam?, new_exam: Exam?, now: Moment) -> Bool {
  exam = new_exam else return true
  was = old_exam else return exam.credited.is_empty()
  exam.credited == was.credited
    or (was.stage is not :draft and not was.is_open_at(now) and exam.stage is :closed)
}

// ## Papers

fn contents(row: Private<Paper>?) -> Paper? {
  stored = try row
  stored.read(private_rows.read_as(stored.owner))
}

fn is_fairly_dealt(new_paper: Paper?, its_exam: Exam?, user_id: Str, rank: Int) -> Bool {
  (some(dealt), some(exam)) = (new_paper, its_exam) else return false
  rank < Role.examiner.rank()
    and exam.examiner_id != user_id
    and exam.question.is_solution(dealt.numbers, dealt.true_values)
}

fn starts_blank(new_paper: Paper?) -> Bool {
  new_paper is some(dealt) and dealt.entries.is_empty() and not dealt.is_handed_in
}

fn has_numbers_in_range(new_paper: Paper?, its_exam: Exam?) -> Bool {
  (some(dealt), some(exam)) = (new_paper, its_exam) else return false
  dealing.are_in_range(exam.question.givens, dealt.numbers)
}

// This is what stops a second screen from answering a part that the first has revealed.
fn only_grows(old_paper: Paper?, new_paper: Paper?) -> Bool {
  was = old_paper else return true
  now = new_paper else return false
  if was.is_handed_in { return now == was }
  now.entries.size >= was.entries.size
    and was == Paper { ..now, entries: now.entries[..was.entries.size], is_handed_in: false }
}

fn reveals_true_values(old_paper: Paper?, new_paper: Paper?) -> Bool {
  now = new_paper else return true
  every at in (old_paper?.entries.size else 0)..now.entries.size {
    not now.entries[at].is_revealed or now.entries[at].value == now.true_values[at]
  }
}

// ## Classes

fn is_by_its_keeper(was: Class?, class: Class?, user_id: Str, rank: Int) -> Bool {
  rank >= Role.examiner.rank()
    and (was?.examiner_id else user_id) == user_id
    and (class?.examiner_id else user_id) == user_id
}

fn is_set_for_own_class(old_exam: Exam?, new_exam: Exam?, db: State) -> Bool {
  exam = new_exam else return true
  if old_exam is some(was) and was.class_id == exam.class_id { return true }
  if old_exam?.stage is some(:open | :closed) { return false }
  class_id = exam.class_id else return true
  db.classes.get(class_id)?.examiner_id == exam.examiner_id
}

fn has_members_if_opening(old_exam: Exam?, new_exam: Exam?, db: State) -> Bool {
  if old_exam?.stage is some(:open | :closed) or new_exam?.stage == :draft { return true }
  class_id = new_exam?.class_id else return true
  db.classes.get(class_id) is some(class) and not class.members.is_empty()
}

// This doesn't call `admits`, or a mistake there would change the rule along with the code.
fn is_for_member(db: State, exam_id: Str, student_id: Str) -> Bool {
  exam = db.exams.get(exam_id) else return false
  class_id = exam.class_id else return true
  class = db.classes.get(class_id) else return false
  class.members.any(spelling => db.accounts.get(spelling) == student_id)
}

fn is_closing(before: State, after: State, id: Str) -> Bool {
  before.exams.get(id)?.stage == :open and after.exams.get(id)?.stage == :closed
}

fn keeps_list_if_closing(before: State, after: State, id: Str) -> Bool {
  if not is_closing(before, after, id) { return true }
  class_id = before.exams.get(id)?.class_id else return true
  class = before.classes.get(class_id) else return true
  after.closed_lists.get(id) == class
}

fn is_in_time(exam: Exam?, now: Moment) -> Bool { exam is some(open) and open.is_open_at(now) }

fn is_address_of(spelling: Str, account_id: Text?, people: members.Members) -> Bool {
  account_id is some(id)
    and people.get(id) is some(person)
    and addresses.mailbox_of(addresses.key_of(person.name)) == addresses.mailbox_of(spelling)
}

// ## Personal numbers
// These are only proved, since testing them would mean dealing again and reading the whole class.

// Whether a class of n students has been dealt nothing but its exam's first n sets.
spec fn State.is_dealt_in_order(self) -> Bool {
  every exam_id: Text {
    every student_id: Text {
      if @paper_of(exam_id, student_id) is some(dealt) {
        @exams.row(exam_id) is some(exam)
          and exam.stage is not :draft
          and dealing.is_among_first(exam.question, exam.seed, @class_size(exam_id), dealt.numbers)
      }
    }
  }
}

pub proof fn new_state_is_dealt_in_order() { claim State {}.is_dealt_in_order() }

spec fn State.class_size(self, exam_id: Str) -> Int { @papers.count_in(:under(exam_id)) }

// Whether each new paper's numbers differ from every classmate's.
spec fn deals_personal_numbers(before: State, after: State) -> Bool {
  every exam_id: Text {
    every newcomer_id: Text {
      if before.paper_of(exam_id, newcomer_id) is none
          and after.paper_of(exam_id, newcomer_id) is some(dealt) {
        every other_id: Text {
          other_id == newcomer_id or after.paper_of(exam_id, other_id)?.numbers != dealt.numbers
        }
      }
    }
  }
}
