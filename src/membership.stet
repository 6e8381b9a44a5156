// Which class an exam is for, and who is in it.
part of state

// The ids of a class's exams at one stage, in the order in which they were created.
pub fn State.exams_for(self, class_id: Str, stage: Stage) -> List<Text> {
  claim result.strictly_sorted((a, b) => a < b)
  claim every id: Text {
    result.has(id)
      == (@exams.row(id) is some(exam) and exam.class_id == class_id and exam.stage == stage)
  }

  ids = @exams.all_with_key(it => it.class, class_id).keys()
  ids.filter(id => @exams.get(id)?.stage == stage)
}

// An exam follows its class until it closes, and then keeps it as it stood. Returns none for an
// exam that's for Everyone.
pub fn State.class_of(self, id: Str, exam: Exam) -> Class? {
  @read_class_of(id, exam, class => copy class)
}

pub fn State.class_name_of(self, id: Str, exam: Exam) -> Text? {
  @read_class_of(id, exam, class => Text(class.name))
}

// Whether an exam is for Everyone, or else has this account's address on its list.
pub fn State.admits(self, id: Str, exam: Exam, account_id: Str) -> Bool {
  claim result == (exam.class_id is none or @is_on_list(id, exam, account_id))

  if exam.class_id is none { return true }
  own = @accounts.all_with_key(it => it.account, account_id).keys()
  @read_class_of(id, exam, class => own.any(spelling => class.members.has(spelling))) == true
}

// This saves copying up to 500 addresses.
fn State.read_class_of<T: Owned>(self, id: Str, exam: Exam, look: fn(Class) -> T) -> T? {
  class_id = try exam.class_id
  if exam.stage is :closed { @closed_lists.read(id, look) } else { @classes.read(class_id, look) }
}

// Those of `members` who have no paper for an exam.
pub fn State.without_paper(self, id: Str, members: [Spelling]) -> List<Spelling> {
  claim result.size == waiting_count(@accounts, @papers, id, members)
  claim every spelling: Spelling {
    result.has(spelling)
      == (members.has(spelling) and lacks_paper(@accounts, @papers, id, spelling))
  }

  members.filter(spelling => not @has_paper_at(id, spelling))
}

fn State.has_paper_at(self, id: Str, spelling: Str) -> Bool {
  @accounts.get(spelling) is some(account_id) and @papers.has((id, account_id))
}

// ## For the claims

pub spec fn State.list_of(self, id: Str, exam: Exam) -> [Spelling] {
  class_id = exam.class_id else return []
  row = if exam.stage is :closed { @closed_lists.row(id) } else { @classes.row(class_id) }
  class = row else return []
  class.members
}

pub spec fn State.is_on_list(self, id: Str, exam: Exam, account_id: Str) -> Bool {
  any spelling in @list_of(id, exam) { @accounts.row(spelling) == account_id }
}

spec fn lacks_paper(accounts: Accounts, papers: Papers, id: Str, spelling: Str) -> Bool {
  not (accounts.row(spelling) is some(account_id) and papers.row((id, account_id)) is not none)
}

// Whether this spelling is on the list of an exam that has been opened, and has no paper for it.
pub spec fn State.is_missing(self, id: Str, spelling: Str) -> Bool {
  @exams.row(id) is some(exam)
    and exam.stage is not :draft
    and @list_of(id, exam).has(spelling)
    and lacks_paper(@accounts, @papers, id, spelling)
}

pub spec fn State.missing_count(self, id: Str) -> Int {
  exam = @exams.row(id) else return 0
  if exam.stage is :draft { 0 } else { waiting_count(@accounts, @papers, id, @list_of(id, exam)) }
}

// This isn't given the whole State, so that it's plain that a change elsewhere leaves it alone.
pub spec fn waiting_count(accounts: Accounts, papers: Papers, id: Str, members: [Spelling]) -> Int {
  members.count(spelling => lacks_paper(accounts, papers, id, spelling))
}

// Whether each open exam for a class has a set for every paper, and for every member who has none.
pub spec fn State.has_set_for_each_member(self) -> Bool {
  every id: Text {
    if @exams.row(id) is some(exam) and exam.stage is :open and exam.class_id is not none {
      @papers.count_in(:under(id)) + @missing_count(id)
        <= dealing.all_sets(exam.question, exam.seed).size
    }
  }
}

pub proof fn new_state_has_set_for_each_member() { claim State {}.has_set_for_each_member() }
