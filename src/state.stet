// What the server saves, and the rules that it follows. Rows are held in memory, and each change is
// synced to a log on disk before the reply is sent.
import server/members
import server/saved_state
import server/store
import ../share/question { Question }
import ./roles { Role }

// A form shows the message that follows each `where`.
pub type UserName = Text
  where not it.is_blank() and it.char_count() <= 100, "Enter a name of up to 100 characters."

pub type Stage = draft | open | closed

pub data Exam {
  examiner_id: Text,
  question: Question,
  stage: Stage = :draft,
  seed: Int = 0,  // This decides everyone's starting numbers, so it's never sent to the page.
}

pub data ExamIndexes { examiner: store.Index<Text> }

pub ExamIndexes is store.Indexes<Text, Exam> {
  fn add_keys(edit self, _id: Text, exam: Exam) { @examiner.add(exam.examiner_id) }
}

pub type State {
  // By user id. Show these to others, and not email addresses.
  pub names: store.Table<Text, UserName> = store.Table(),
  pub exams: store.Table<Text, Exam, store.InMemory, ExamIndexes> = store.Table(),  // by id
}

pub State is store.Tables

pub const database = saved_state.Database<State>.new()

// Users sign in with an email address that they've shown is theirs. Their session is in a cookie.
pub const store_options: saved_state.Options = saved_state.Options {
  members: members.Options {
    token_transport: :cookie,
    names: :confirmed_emails,
    // So that an admin who leaves can be removed by another. Any admin can then demote or disable
    // the rest, so say that in your README.
    top_role: Role.admin.rank(),
  },
}

pub State is saved_state.Stored {
  keeps_members = true
  keeps_jobs = true
  staff_role = Role.examiner.rank()  // The lowest rank for an export that takes `Staff`.

  // This runs after every change, whichever mutation, job or sign-up made it. If a rule is broken,
  // nothing is saved.
  fn rules(before: State, after: State, edit tx: saved_state.Tx) {
    State { names, exams } = after

    only_own_name = names.all_changes(before.names, (member_id, _, _) => member_id == tx.user_id)
    tx.guard_rule(
      "only an examiner can set someone else's name",
      only_own_name or tx.role >= Role.examiner.rank(),
    )

    only_own_exams = exams.all_changes(before.exams, (_, old_exam, new_exam) => {
      tx.role >= Role.examiner.rank()
        and (old_exam?.examiner_id else tx.user_id) == tx.user_id
        and (new_exam?.examiner_id else tx.user_id) == tx.user_id
    })

    kept_own_exams = tx.keeps_rule("only its examiner changes an exam", only_own_exams)
    proved require kept_own_exams

    stay_fixed = exams.all_changes(before.exams, (_, old_exam, new_exam) => {
      was = old_exam else return true
      was.stage is :draft
        or (new_exam is some(exam) and exam.question == was.question and exam.seed == was.seed)
    })

    kept_fixed = tx.keeps_rule("an opened exam's question stays as it is", stay_fixed)
    proved require kept_fixed

    move_forward = exams.all_changes(before.exams, (_, old_exam, new_exam) => {
      (some(was), some(exam)) = (old_exam, new_exam) else return true
      Int(exam.stage) >= Int(was.stage)
    })

    kept_forward = tx.keeps_rule("an exam never goes back a stage", move_forward)
    proved require kept_forward
  }
}
