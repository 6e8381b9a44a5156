// An examiner's own classes.
import calls { Edit, Seen }
import fields
import unicode
import server/backend { Tx, User }
import ../share/dealing
import ./access { reader, writer }
import ./account
import ./addresses { has_mailbox, Mailbox, Spelling }
import ./closing
import ./state { Class, max_members, State }

pub type ClassName = state.ClassName

pub data ListedClass { key id: Text, name: ClassName, size: Int }

pub ListedClass is fields.Fields

fn listed(id: Str, class: Class) -> ListedClass {
  ListedClass { id, name: class.name, size: class.members.size }
}

export query mine(user: User, db: State) -> List<ListedClass> {
  reader(user).own_classes(db).map(((id, class)) => listed(id, class))
}

export query get(user: User, db: State, id: Text) -> ListedClass {
  claim succeeds == reader(user).keeps_class(db, id)

  listed(id, reader(user).own_class(db, id))
}

export mutation create(edit db: State, edit tx: Tx, name: ClassName) -> Text {
  writer(tx).check_examiner()
  id = tx.new_id()
  class = Class { examiner_id: tx.user_id, name }
  check_name_is_free(db, id, class)
  db.classes.insert(id, class)
  id
}

fn class_to_change(edit db: State, edit tx: Tx, id: Str) -> Class {
  class = writer(tx).own_class(db, id)
  closing.close_due_exams_of(edit db, edit tx, id)
  class
}

export mutation rename(
  edit db: State,
  edit tx: Tx,
  id: Text,
  change: Edit<ClassName>,
) -> ClassName {
  var class = class_to_change(edit db, edit tx, id)
  class.name = change.over(class.name)
  check_name_is_free(db, id, class)
  db.classes.put(id, class)
  class.name
}

fn check_name_is_free(db: State, id: Str, class: Class) {
  name_key = (class.examiner_id, unicode.name_key(class.name))
  if db.classes.find(it => it.name, name_key) is some((other_id, other)) and other_id != id {
    fail calls.invalid("You already have a class called {other.name}.")
  }
}

export mutation delete(edit db: State, edit tx: Tx, seen: Seen<ListedClass>) {
  id = seen.value.id
  seen.check_unchanged(listed(id, class_to_change(edit db, edit tx, id)))
  if (db.exams_for(id, :open) + db.exams_for(id, :draft)).first() is some(exam_id) {
    fail calls.invalid(
      "This class can't be deleted while a draft or an open exam is set for it, as “{title_of(db, exam_id)}” is."
    )
  }

  db.classes.remove(id)
}

fn title_of(db: State, exam_id: Str) -> Text {
  db.exams.get(exam_id)?.question.title else panic("a class's exam exists")
}

// ## Members

// She has no name until she has an account.
pub data Member { email: Text, name: Text? }

pub Member is fields.Fields

export query members(user: User, db: State, id: Text) -> List<Member> {
  claim succeeds == reader(user).keeps_class(db, id)
  claim if succeeds {
    db.classes.row(id)?.members == result.map(member => member.email)
  }

  reader(user)
    .own_class(db, id).members
    .map(spelling => Member { email: spelling, name: account.name_at(db, spelling) })
}

export mutation add_members(edit db: State, edit tx: Tx, id: Text, pasted: Text) {
  // A paste that's taken is taken whole, and removes nobody, though it may respell an address that
  // has no account.
  claim if succeeds {
    addresses.read_pasted(pasted) returns added and every mailbox: Mailbox {
      has_mailbox(members_of(db, id), mailbox)
        == (has_mailbox(members_of(old db, id), mailbox) or has_mailbox(added, mailbox))
    }
  }

  claim if succeeds {
    every spelling in members_of(old db, id) {
      has_member(db, id, spelling) or db.accounts.row(spelling) is none
    }
  }

  class = class_to_change(edit db, edit tx, id)
  everyone = addresses.with_pasted(db, class.members, addresses.read_pasted(pasted)).sorted()
  if everyone.size > max_members {
    fail calls.invalid(
      "Nobody was added, since that would make {everyone.size} members. A class has up to {max_members}."
    )
  }

  short = db.exams_for(id, :open).filter(exam_id => not has_sets_for(db, exam_id, everyone))
  if not short.is_empty() {
    titles = short.map(exam_id => "“{title_of(db, exam_id)}”").join(", ")
    fail calls.invalid(
      "Nobody was added, since {titles} wouldn't have a set of numbers for each member who hasn't started."
    )
  }

  db.classes.put(id, Class { ..class, members: everyone })
}

// A set that has been dealt never comes back, even if its student has left the class.
fn has_sets_for(db: State, exam_id: Str, everyone: [Spelling]) -> Bool {
  claim db.exams.row(exam_id) is some(open)
    and result
      == (db.papers.count_in(:under(exam_id))
          + state.waiting_count(db.accounts, db.papers, exam_id, everyone)
        <= dealing.all_sets(open.question, open.seed).size)

  exam = db.exams.get(exam_id) else panic("a class's exam exists")
  needed = db.papers.count_under(exam_id) + db.without_paper(exam_id, everyone).size
  dealing.deals(exam.question, exam.seed, needed).size == needed
}

export mutation remove_member(edit db: State, edit tx: Tx, id: Text, email: Text) {
  claim succeeds == writer(old tx).keeps_class(old db, id)
  claim if succeeds {
    every spelling: Spelling {
      has_member(db, id, spelling)
        == (has_member(old db, id, spelling) and spelling != addresses.key_of(email))
    }
  }

  class = class_to_change(edit db, edit tx, id)
  leaver = addresses.key_of(email)
  db.classes.put(id, Class { ..class, members: class.members.filter(it => it != leaver) })
}

spec fn has_member(db: State, id: Str, spelling: Str) -> Bool {
  db.classes.row(id) is some(class) and class.members.has(spelling)
}

spec fn members_of(db: State, id: Str) -> [Spelling] {
  class = db.classes.row(id) else return []
  class.members
}
