// What the server saves, and the rules that it follows. Rows are held in memory, and each change is
// synced to a log on disk before the reply is sent.
part membership
part rules

import unicode
import server/members
import server/private_rows { Private }
import server/saved_state
import server/store
import ../share/dealing
import ../share/question { Question }
import ../share/readiness
import ./addresses { Spelling }
import ./paper { Paper }
import ./roles { Role }

// A form shows the message that follows each `where`.
pub type UserName = Text
  where not it.is_blank() and it.char_count() <= 100, "Enter a name of up to 100 characters."

pub type ClassName = Text
  where not it.is_blank() and it.char_count() <= 100, "Enter a name of up to 100 characters."

pub const max_members = 500

pub data Class {
  examiner_id: Text,
  name: ClassName,
  members: List<Text> = [],  // a spelling of each one's address, as addresses.stet explains
}
  where members.size <= max_members
    and every at in 1..members.size { members[at - 1] < members[at] }

pub data ClassIndexes {
  examiner: store.Index<Text>,
  name: store.Index<(Text, Text)>,
  accented: store.Index<Text>,  // for earlier_addresses.stet: the mailboxes of accented spellings
}

pub ClassIndexes is store.Indexes<Text, Class> {
  fn add_keys(edit self, _id: Text, class: Class) {
    @examiner.add(class.examiner_id)
    @name.add_unique((class.examiner_id, unicode.name_key(class.name)))
    for address in class.members {
      if not address.bytes.is_ascii() { @accented.add(addresses.mailbox_of(address)) }
    }
  }
}

pub type Stage = draft | open | closed

pub data Exam {
  examiner_id: Text,
  question: Question,
  stage: Stage = :draft,
  closes_at: Moment? = none,
  seed: Int = 0,  // This decides everyone's starting numbers, so it's never sent to the page.
  class_id: Text? = none,  // With none, it's for Everyone.
  credited: List<Int> = [],  // the positions of the parts that its examiner has credited
}

pub fn Exam.is_open_at(self, now: Moment) -> Bool {
  // The rules and the mutations both call this, so only this claim would notice a mistake in it.
  claim result
    == (@stage is :open and (@closes_at is none or (@closes_at is some(end) and now < end)))

  @stage is :open and not (@closes_at is some(moment) and moment <= now)
}

// Whether a paper is finished, so that its marks may be shown.
pub fn Exam.is_over_for(self, written: Paper) -> Bool {
  claim result
    == not (@stage is not :closed
      and not written.is_handed_in
      and written.entries.size < written.true_values.size)

  @stage is :closed or written.is_handed_in or written.entries.size == written.true_values.size
}

pub data ExamIndexes {
  examiner: store.Index<Text>,
  class: store.Index<Text>,
  open: store.Index<Text>,
  closes: store.Due,
}

pub ExamIndexes is store.Indexes<Text, Exam> {
  fn add_keys(edit self, id: Text, exam: Exam) {
    @examiner.add(exam.examiner_id)
    if exam.class_id is some(class_id) { @class.add(class_id) }
    if exam.stage is not :open { return }
    @open.add(id)
    @closes.add(exam.closes_at)
  }
}

pub data PaperIndexes { student: store.Index<Text> }

pub PaperIndexes is store.Indexes<(Text, Text), Private<Paper>> {
  fn add_keys(edit self, _key: (Text, Text), stored: Private<Paper>) { @student.add(stored.owner) }
}

pub data AccountIndexes { account: store.Index<Text>, mailbox: store.Index<Text> }

pub AccountIndexes is store.Indexes<Text, Text> {
  fn add_keys(edit self, address: Text, account_id: Text) {
    @account.add(account_id)
    @mailbox.add(addresses.mailbox_of(address))
  }
}

pub type Papers = store.Table<(Text, Text), Private<Paper>, store.InMemory, PaperIndexes>
pub type Accounts = store.Table<Text, Text, store.InMemory, AccountIndexes>

pub type State {
  // By user id. Show these to others, and not email addresses.
  pub names: store.Table<Text, UserName> = store.Table(),
  pub exams: store.Table<Text, Exam, store.InMemory, ExamIndexes> = store.Table(),  // by id

  // By exam id and student id, so a student can't have two papers for one exam.
  pub papers: Papers = store.Table(),

  pub classes: store.Table<Text, Class, store.InMemory, ClassIndexes> = store.Table(),  // by id

  // By exam id: each closed exam's class, as it stood then.
  pub closed_lists: store.Table<Text, Class> = store.Table(),

  // Each account's id, by each spelling of its address, as addresses.stet explains. Stet's sign-in
  // has the address too, but a query that follows the store can't read that.
  pub accounts: Accounts = store.Table(),
}

pub State is store.Tables

// A student's paper, for claims to speak of. Code has to get one from access.stet.
pub spec fn State.paper_of(self, exam_id: Str, student_id: Str) -> Paper? {
  stored = try @papers.row((exam_id, student_id))
  stored.read(private_rows.read_as(student_id))
}

pub const database = saved_state.Database<State>.new()

// Users sign in with an email address that they've shown is theirs. Their session is in a cookie.
pub const store_options: saved_state.Options = saved_state.Options {
  members: members.Options {
    token_transport: :cookie,
    names: :confirmed_emails,
    // So that an admin who leaves can be removed by another. Any admin can then demote or disable
    // the rest, so say that in your README.
    top_role: Role.admin.rank(),
  },
}

pub State is saved_state.Stored {
  keeps_members = true
  keeps_jobs = true
  staff_role = Role.examiner.rank()  // The lowest rank for an export that takes `Staff`.

  // This runs after every change, whichever mutation, job or sign-up made it. If a rule is broken,
  // nothing is saved. The rules are in rules.stet, which also says why there are three kinds.
  fn rules(before: State, after: State, edit tx: saved_state.Tx) {
    // A new table won't compile until it's listed here, as a reminder to give it rules.
    State { names: _, exams: _, papers: _, classes: _, closed_lists: _, accounts: _ } = after

    // These are checked, and all but the one about addresses are proved too.
    account_rules(before, after, edit tx)
    exam_rules(before, after, edit tx)
    paper_rules(before, after, edit tx)
    class_rules(before, after, edit tx)

    // These are proved, and not checked. Only a test that breaks a rule on purpose skips the proof,
    // since package.stet lets no other code do so.
    if not tx.skips_proof {
      proved require if before.is_dealt_in_order() { after.is_dealt_in_order() }
      proved require if before.is_dealt_in_order() { deals_personal_numbers(before, after) }
      proved require if before.has_set_for_each_member() { after.has_set_for_each_member() }
    }
  }
}
