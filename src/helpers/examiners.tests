// What an examiner does in a scene. A helper such as `adding` returns a call that hasn't been sent.
import calls { Edit, ExportCall, Seen }
import test_tabs { BrowserTab, css }
import server/scenarios { TestClient, becomes_true }
import ../../share/question { Question }
import ../classes
import ../closing
import ../drafts
import ../exams
import ./samples { plain_trip }

// ## Classes

// Creates 9A with these members, such as "ann bo", and returns its id.
pub fn new_class(owner: TestClient, names: Str, name: Str = "9A") -> Text {
  id = owner.send(Server.classes.create(name))
  owner.send(adding(id, names))
  id
}

// Gives "s0 s1 s2" for 3.
pub fn numbered(count: Size) -> Text { List.filled_by(count, at => "s{at}").join(" ") }

pub fn adding(id: Str, names: Str) -> ExportCall<()> {
  Server.classes.add_members(id, names.words().list().map(it => "{it}@example.com").join("\n"))
}

pub fn removing(id: Str, name: Str) -> ExportCall<()> {
  Server.classes.remove_member(id, "{name}@example.com")
}

pub fn deleting(owner: TestClient, id: Str) -> ExportCall<()> {
  Server.classes.delete(Seen.of(owner.send(Server.classes.get(id))))
}

// ## Exams

// Returns its id. With no class, it's for Everyone.
pub fn new_draft(owner: TestClient, class: Str? = none, question: Question = plain_trip) -> Text {
  id = owner.send(Server.drafts.create(question))
  if class is some(chosen) {
    _ = owner.send(Server.drafts.set_class(id, Edit.of(none, some(Text(chosen)))))
  }

  id
}

pub fn new_open_exam(
  owner: TestClient,
  class: Str? = none,
  question: Question = plain_trip,
) -> Text {
  id = new_draft(owner, class, question)
  owner.send(opening(owner, id))
  id
}

pub fn opening(owner: TestClient, id: Str) -> ExportCall<()> {
  exam = owner.send(Server.exams.get(id))
  Server.exams.open(id, Seen.of(exam.question), class_id: exam.class_id)
}

pub fn close_while_watching(owner: TestClient, id: Str, tab: BrowserTab) {
  owner.send(Server.closing.close_now(id))
  expect becomes_true(15s, () => tab.count(css(".chain")) == 1)
}

// The lines of the CSV that the screen offers.
pub fn download_csv(tab: BrowserTab) -> List<Text> {
  tab.click("Download CSV")
  (tab.downloads().last() else never).text().lines().map(line => Text(line))
}
