// What a student does in a scene.
import calls { ExportCall }
import test_tabs { BrowserTab, css }
import server/scenarios { TestClient }
import ../my_papers
import ../sheet { Sheet }
import ../sitting
import ./samples { number }
import ./users { joined }

// ## By calls

// Has a new student join, and start the exam.
pub fn seated(name: Str, id: Str) -> TestClient {
  student = joined(name)
  student.send(Server.sitting.start(id))
  student
}

pub fn answering(id: Str, part: Int, value: Str) -> ExportCall<()> {
  Server.sitting.answer(id, part, number(value))
}

pub fn sheet_of(student: TestClient, id: Str) -> Sheet {
  :unfinished(shown) =
    student.send(Server.my_papers.get(id)).inside else panic("it's not under way")
  shown
}

// Starts a `plain_trip`, and does a part for each word in `moves`. "right" gives the true value,
// "follow" goes on from her last answer, "slip" adds `slip` to that, and "reveal" gives up.
pub fn sit(student: TestClient, id: Str, moves: Str, slip: Int = 10) {
  student.send(Server.sitting.start(id))
  pupils = sheet_of(student, id).numbers[0].value.numerator
  var true_cents = 0, own_cents = 0
  for part, move in moves.words().list() {
    true_cents = next_cents(part, true_cents, pupils)
    own_cents = match move {
      "follow" => next_cents(part, own_cents, pupils)
      "slip" => next_cents(part, own_cents, pupils) + slip * 100
      else => true_cents
    }

    if move == "reveal" {
      student.send(Server.sitting.reveal_part(id, part))
    } else {
      student.send(answering(id, part, "{own_cents}/100"))
    }
  }
}

// The trip's sums in whole cents, which share no code with the app's.
fn next_cents(part: Int, previous: Int, pupils: Int) -> Int {
  match part {
    0 => pupils * 800
    1 => previous + 30_000
    2 => previous - 15_000
    else => (2 * previous + pupils) / (2 * pupils)
  }
}

pub fn is_hidden_from(student: TestClient, id: Str) -> Bool {
  replies = replies_about(student, id)
  replies.all(reply => reply.0 == 404)
    and replies == replies_about(student, "no-such-exam")
    and student.send(Server.my_papers.list()).all(row => row.cover.id != id)
}

// The status and the body of the reply to each call that a student can make about an exam.
fn replies_about(student: TestClient, id: Str) -> List<(Int, Text)> {
  moves = [
    Server.sitting.start(id),
    answering(id, 0, "5"),
    Server.sitting.reveal_part(id, 0),
    Server.sitting.hand_in(id),
  ]

  replies =
    [student.post_call(Server.my_papers.get(id))] + moves.map(move => student.post_call(move))
  replies.map(reply => (reply.status(), copy reply.body))
}

// ## On the page

pub fn lock_in(tab: BrowserTab, part: Str, answer: Str) {
  tab.type("Your answer to ({part})", answer)
  tab.click("Lock in answer")
}

pub fn give_up(tab: BrowserTab) {
  tab.click("I'm stuck")
  tab.click("Reveal it")
}

// The first starting number on the screen.
pub fn pupils_shown(tab: BrowserTab) -> Int {
  tab.texts(css(".starting-numbers dd"))[0].to_int() else panic("that isn't a whole number")
}

pub const number_advice =
  "This must be a number such as 1250, -0.75 or 22/7, with no commas and up to 18 digits."
