// What the server saves, and the rules that it follows. Rows are held in memory, and each change is
// synced to a log on disk before the reply is sent.
part class_lists
part rules

import unicode
import server/members
import server/private_rows { Private }
import server/saved_state
import server/store
import ../share/dealing
import ../share/question { Question }
import ../share/readiness
import ./addresses { Spelling }
import ./paper { Paper }
import ./roles { Role }

// A form shows the message that follows each `where`.
pub type UserName = Text
  where not it.is_blank() and it.char_count() <= 100, "Enter a name of up to 100 characters."

pub type ClassName = Text
  where not it.is_blank() and it.char_count() <= 100, "Enter a name of up to 100 characters."

pub const max_members = 500

pub data Class {
  examiner_id: Text,
  name: ClassName,
  members: List<Text> = [],  // a spelling of each one's address, as addresses.stet explains
}
  where members.size <= max_members
    and every at in 1..members.size { members[at - 1] < members[at] }

pub data ClassIndexes {
  examiner: store.Index<Text>,
  name: store.Index<(Text, Text)>,
  accented: store.Index<Text>,  // for earlier_addresses.stet: the mailboxes of accented spellings
}

pub ClassIndexes is store.Indexes<Text, Class> {
  fn add_keys(edit self, _id: Text, class: Class) {
    @examiner.add(class.examiner_id)
    @name.add_unique((class.examiner_id, unicode.name_key(class.name)))
    for address in class.members {
      if not address.bytes.is_ascii() { @accented.add(addresses.mailbox_of(address)) }
    }
  }
}

pub type Stage = draft | open | closed

pub data Exam {
  examiner_id: Text,
  question: Question,
  stage: Stage = :draft,
  closes_at: Moment? = none,
  seed: Int = 0,  // This decides everyone's starting numbers, so it's never sent to the page.
  class_id: Text? = none,  // With none, it's for Everyone.
  credited: List<Int> = [],  // the positions of the parts that its examiner has credited
}

pub fn Exam.is_open_at(self, now: Moment) -> Bool {
  // The rules and the mutations both call this, so only this claim would notice a mistake in it.
  claim result
    == (@stage is :open and (@closes_at is none or (@closes_at is some(end) and now < end)))

  @stage is :open and not (@closes_at is some(moment) and moment <= now)
}

// Whether a paper is finished, so that its marks may be shown.
pub fn Exam.is_over_for(self, written: Paper) -> Bool {
  claim result
    == not (@stage is not :closed
      and not written.is_handed_in
      and written.entries.size < written.true_values.size)

  @stage is :closed or written.is_handed_in or written.entries.size == written.true_values.size
}

pub data ExamIndexes {
  examiner: store.Index<Text>,
  class: store.Index<Text>,
  open: store.Index<Text>,
  closes: store.Due,
}

pub ExamIndexes is store.Indexes<Text, Exam> {
  fn add_keys(edit self, id: Text, exam: Exam) {
    @examiner.add(exam.examiner_id)
    if exam.class_id is some(class_id) { @class.add(class_id) }
    if exam.stage is not :open { return }
    @open.add(id)
    @closes.add(exam.closes_at)
  }
}

pub data PaperIndexes { student: store.Index<Text> }

pub PaperIndexes is store.Indexes<(Text, Text), Private<Paper>> {
  fn add_keys(edit self, _key: (Text, Text), stored: Private<Paper>) { @student.add(stored.owner) }
}

pub data AccountIndexes { account: store.Index<Text>, mailbox: store.Index<Text> }

pub AccountIndexes is store.Indexes<Text, Text> {
  fn add_keys(edit self, address: Text, account_id: Text) {
    @account.add(account_id)
    @mailbox.add(addresses.mailbox_of(address))
  }
}

pub type Papers = store.Table<(Text, Text), Private<Paper>, store.InMemory, PaperIndexes>
pub type Accounts = store.Table<Text, Text, store.InMemory, AccountIndexes>

pub type State {
  // By user id. Show these to others, and not email addresses.
  pub names: store.Table<Text, UserName> = store.Table(),
  pub exams: store.Table<Text, Exam, store.InMemory, ExamIndexes> = store.Table(),  // by id

  // By exam id and student id, so a student can't have two papers for one exam.
  pub papers: Papers = store.Table(),

  pub classes: store.Table<Text, Class, store.InMemory, ClassIndexes> = store.Table(),  // by id

  // By exam id: each closed exam's class, as it stood then.
  pub closed_lists: store.Table<Text, Class> = store.Table(),

  // Each account's id, by each spelling of its address, as addresses.stet explains. Stet's sign-in
  // has the address too, but a query that follows the store can't read that.
  pub accounts: Accounts = store.Table(),
}

pub State is store.Tables

// A student's paper, for claims to speak of. Code has to get one from access.stet.
pub spec fn State.paper_of(self, exam_id: Str, student_id: Str) -> Paper? {
  stored = try @papers.row((exam_id, student_id))
  stored.read(private_rows.read_as(student_id))
}

pub const database = saved_state.Database<State>.new()

// Users sign in with an email address that they've shown is theirs. Their session is in a cookie.
pub const store_options: saved_state.Options = saved_state.Options {
  members: members.Options {
    token_transport: :cookie,
    names: :confirmed_emails,
    // So that an admin who leaves can be removed by another. Any admin can then demote or disable
    // the rest, so say that in your README.
    top_role: Role.admin.rank(),
  },
}

pub State is saved_state.Stored {
  keeps_members = true
  keeps_jobs = true
  staff_role = Role.examiner.rank()  // The lowest rank for an export that takes `Staff`.

  // This runs after every change, whichever mutation, job or sign-up made it. If a rule is broken,
  // nothing is saved.
  fn rules(before: State, after: State, edit tx: saved_state.Tx) {
    State { names, exams, papers, classes, closed_lists, accounts } = after

    only_own_name = names.all_changes(before.names, (member_id, _, _) => member_id == tx.user_id)
    tx.guard_rule(
      "only an examiner can set someone else's name",
      only_own_name or tx.role >= Role.examiner.rank(),
    )

    own_exams = exams.all_changes(before.exams, (_, was, exam) => {
      is_by_its_examiner(was, exam, tx.user_id, tx.role)
        or is_closing_on_time(was, exam, tx.now)
        or is_closing_for_leaver(was, exam, tx.role, tx.members)
    })

    kept_own_exams = tx.keeps_rule("only its examiner changes an exam", own_exams)
    proved require kept_own_exams

    ready = exams.all_changes(before.exams, (_, was, exam) => is_ready_if_opening(was, exam))
    kept_ready = tx.keeps_rule("an exam is only opened once it's ready", ready)
    proved require kept_ready

    fixed = exams.all_changes(before.exams, (_, was, exam) => keeps_its_question(was, exam))
    kept_fixed = tx.keeps_rule("an opened exam's question stays as it is", fixed)
    proved require kept_fixed

    forward = exams.all_changes(before.exams, (_, was, exam) => moves_forward(was, exam))
    kept_forward = tx.keeps_rule("an exam never goes back a stage", forward)
    proved require kept_forward

    closed_first =
      exams.all_changes(before.exams, (_, was, exam) => is_closed_if_crediting(was, exam, tx.now))
    kept_closed_first = tx.keeps_rule("credits only change once an exam has closed", closed_first)
    proved require kept_closed_first

    own_papers = papers.all_changes(before.papers, (key, _, row) => {
      key.1 == tx.user_id and row?.owner == tx.user_id
    })

    kept_own_papers = tx.keeps_rule("only its student writes on a paper", own_papers)
    proved require kept_own_papers

    in_time = papers.all_changes(before.papers, (key, _, _) => {
      exams.get(key.0) is some(exam) and exam.is_open_at(tx.now)
    })

    kept_in_time = tx.keeps_rule("a paper only changes while its exam is open", in_time)
    proved require kept_in_time

    fair = papers.all_changes(before.papers, (key, was, row) => {
      was is not none or is_fairly_dealt(contents(row), exams.get(key.0), tx.user_id, tx.role)
    })

    kept_fair = tx.keeps_rule("a new paper is a student's, and has its true values", fair)
    proved require kept_fair

    blank = papers.all_changes(
      before.papers,
      (_, was, row) => was is not none or starts_blank(contents(row)),
    )
    kept_blank = tx.keeps_rule("a new paper is blank", blank)
    proved require kept_blank

    in_range = papers.all_changes(before.papers, (key, was, row) => {
      was is not none or has_numbers_in_range(contents(row), exams.get(key.0))
    })

    kept_in_range = tx.keeps_rule("a new paper's numbers are within their ranges", in_range)
    proved require kept_in_range

    final =
      papers.all_changes(before.papers, (_, was, row) => only_grows(contents(was), contents(row)))
    kept_final = tx.keeps_rule("nothing on a paper is changed or taken back", final)
    proved require kept_final

    honest = papers.all_changes(
      before.papers,
      (_, was, row) => reveals_true_values(contents(was), contents(row)),
    )
    kept_honest = tx.keeps_rule("a reveal holds its part's true value", honest)
    proved require kept_honest

    own_classes = classes.all_changes(before.classes, (_, was, class) => {
      is_by_its_keeper(was, class, tx.user_id, tx.role)
    })

    kept_own_classes = tx.keeps_rule("only its examiner changes a class", own_classes)
    proved require kept_own_classes

    for_own_class =
      exams.all_changes(before.exams, (_, was, exam) => { is_set_for_own_class(was, exam, after) })

    kept_for_own_class =
      tx.keeps_rule("only a draft is set for a class, which is its examiner's", for_own_class)
    proved require kept_for_own_class

    in_use = classes.all_changes(before.classes, (id, _, class) => {
      class is not none
        or (after.exams_for(id, :draft).is_empty() and after.exams_for(id, :open).is_empty())
    })

    kept_in_use = tx.keeps_rule("a class stays while a draft or an open exam is set for it", in_use)
    proved require kept_in_use

    has_members =
      exams.all_changes(before.exams, (_, was, exam) => has_members_if_opening(was, exam, after))
    kept_has_members = tx.keeps_rule("an exam doesn't open for an empty class", has_members)
    proved require kept_has_members

    for_member = papers.all_changes(before.papers, (key, was, _) => {
      was is not none or is_for_member(before, key.0, key.1)
    })

    kept_for_member = tx.keeps_rule("only a member is dealt a paper for a class's exam", for_member)
    proved require kept_for_member

    listed = exams.all_changes(before.exams, (id, _, _) => keeps_list_if_closing(before, after, id))
      and closed_lists.all_changes(before.closed_lists, (id, _, _) => is_closing(before, after, id))

    kept_listed = tx.keeps_rule("a closed exam keeps its class's list as it stood", listed)
    proved require kept_listed

    not_late = classes.all_changes(before.classes, (id, was, _) => {
      was is none
        or after.exams_for(id, :open).all(exam_id => is_in_time(exams.get(exam_id), tx.now))
    })

    kept_not_late =
      tx.keeps_rule("a change to a class doesn't reach an exam whose time is up", not_late)
    proved require kept_not_late

    true_addresses = accounts.all_changes(before.accounts, (spelling, was, account_id) => {
      was is none and is_address_of(spelling, account_id, tx.members)
    })

    tx.guard_rule("an address is only given to its own account, and for good", true_addresses)

    if not tx.skips_proof {
      proved require if before.is_dealt_in_order() { after.is_dealt_in_order() }
      proved require if before.is_dealt_in_order() { deals_personal_numbers(before, after) }
      proved require if before.has_set_for_each_member() { after.has_set_for_each_member() }
    }
  }
}
