// Numbers, questions, papers and saved rows as plain values, which need no server.
import ../../share/fraction { Fraction }
import ../../share/question { Given, Part, Question }
import ../example { school_trip }
import ../paper { Entry, Paper }
import ../state { Class, Exam, State }

pub fn number(text: Str) -> Fraction { Fraction.read(text) else panic("{text} isn't a number") }

pub fn numbers_in(text: Str) -> List<Fraction> { text.split(' ').list().map(word => number(word)) }

pub fn ranging(id: Int, name: Str, lowest: Str, highest: Str, step: Str = "1") -> Given {
  Given { id, name, lowest: number(lowest), highest: number(highest), step: number(step) }
}

// The school trip with tickets at 8, a coach at 300 and a grant of 150, and this many pupils.
pub fn trip_for(fewest: Str, most: Str, step: Str = "1") -> Question {
  var trip = copy school_trip
  trip.givens[0] = Given {
    ..trip.givens[0],
    lowest: number(fewest),
    highest: number(most),
    step: number(step),
  }

  trip.givens[1] = Given { ..trip.givens[1], lowest: number("8"), highest: number("8") }
  trip.givens[2].highest = number("300")
  trip
}

// Only the number of pupils varies. With n pupils, the true values are 8n, 8n + 300, 8n + 150 and
// 8 + 150/n, for 2, 1, 3 and 4 marks.
pub const plain_trip = trip_for("40", "90")

// This has just 30 sets of numbers.
pub const squares = Question {
  title: "Squares",
  givens: [ranging(1, "Side", "1", "30")],
  parts: [Part { id: 11, prompt: "Square it.", left: 1, operation: :multiply, right: 1 }],
}

// No part uses Length.
pub fn two_widths(length: (Str, Str), width: (Str, Str)) -> Question {
  Question {
    title: "Widths",
    givens: [ranging(1, "Length", length.0, length.1), ranging(2, "Width", width.0, width.1)],
    parts: [Part { id: 11, prompt: "Double the width.", left: 2, operation: :add, right: 2 }],
  }
}

// A paper for 50 pupils, whose true values are 400, 700, 550 and 11. A "?" reveals a part.
pub fn paper_with(answers: Str, trip: Question = school_trip) -> Paper {
  numbers = numbers_in("50 8 300 150")
  true_values = trip.solve(numbers) else panic("the trip has no solution")
  var entries = List<Entry>()
  for at, answer in answers.words().list() {
    is_revealed = answer == "?"
    entries.push(Entry {
      value: if is_revealed { true_values[at] } else { number(answer) },
      is_revealed,
    })
  }

  Paper {
    student_email: "ann@example.com",
    numbers,
    true_values,
    entries,
    started_at: Moment.epoch(),
  }
}

pub const anns_class = Class { examiner_id: "eve", name: "9A", members: ["ann@example.com"] }

// Eve has two open exams for 9A, which is `anns_class`. "due" closes at the epoch, and "later" just
// after. No job has closed the first, as if it were running late.
pub fn state_with_due_exam() -> State {
  var db = State {}
  db.classes.insert("9A", anns_class)
  exam = Exam { examiner_id: "eve", question: school_trip, stage: :open, class_id: "9A" }
  db.exams.insert("due", Exam { ..exam, closes_at: Moment.epoch() })
  db.exams.insert("later", Exam { ..exam, closes_at: Moment.epoch() + 1ms })
  db
}
