// What an examiner does in a scene. A helper such as `adding` returns a call that hasn't been sent.
import calls { Edit, ExportCall, Seen }
import test_tabs { BrowserTab, css }
import server/scenarios { TestClient, becomes_true }
import ../../share/question { Question }
import ../classes
import ../closing
import ../drafts
import ../exams
import ./samples { trip_for }

// ## Classes

// Creates 9A with these members, such as "ann bo", and returns its id.
pub fn class_of(owner: TestClient, names: Str, name: Str = "9A") -> Text {
  id = owner.send(Server.classes.create(name))
  owner.send(adding(id, names))
  id
}

// Gives "s0 s1 s2" for 3.
pub fn numbered(count: Size) -> Text { List.filled_by(count, at => "s{at}").join(" ") }

pub fn adding(id: Str, names: Str) -> ExportCall<()> {
  Server.classes.add_members(id, names.words().list().map(it => "{it}@example.com").join("\n"))
}

pub fn removing(id: Str, name: Str) -> ExportCall<()> {
  Server.classes.remove_member(id, "{name}@example.com")
}

pub fn deleting(owner: TestClient, id: Str) -> ExportCall<()> {
  Server.classes.delete(Seen.of(owner.send(Server.classes.get(id))))
}

// ## Exams

// Opens a school trip in which only the number of pupils varies, and returns its id. With n pupils,
// the true values are 8n, 8n + 300, 8n + 150 and 8 + 150/n, for 2, 1, 3 and 4 marks.
pub fn open_trip(owner: TestClient, trip: Question = trip_for("40", "90")) -> Text {
  id = owner.send(Server.drafts.create(trip))
  owner.send(Server.exams.open(id, Seen.of(trip)))
  id
}

// As with `open_trip`, the trip's parts are worth 2, 1, 3 and 4 marks, and `sit` can do them.
pub fn draft_for(
  owner: TestClient,
  class_id: Str,
  question: Question = trip_for("40", "90"),
) -> Text {
  id = owner.send(Server.drafts.create(question))
  _ = owner.send(Server.drafts.set_class(id, Edit.of(none, some(Text(class_id)))))
  id
}

pub fn opening(owner: TestClient, id: Str) -> ExportCall<()> {
  exam = owner.send(Server.exams.get(id))
  Server.exams.open(id, Seen.of(exam.question), class_id: exam.class_id)
}

pub fn open_for(
  owner: TestClient,
  class_id: Str,
  question: Question = trip_for("40", "90"),
) -> Text {
  id = draft_for(owner, class_id, question: question)
  owner.send(opening(owner, id))
  id
}

pub fn close_while_watching(owner: TestClient, id: Str, tab: BrowserTab) {
  owner.send(Server.closing.close_now(id))
  expect becomes_true(15s, () => tab.count(css(".chain")) == 1)
}
