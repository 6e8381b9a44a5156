// A finished question, which a new examiner can start from. Students may sit it, so it stays out of
// share/, where they could read its formulas.
import ../share/fraction { Fraction }
import ../share/question { Given, Part, Question }

pub const school_trip = Question {
  title: "The school trip",
  setting: "Your year is going to the science museum by coach. A grant covers some of the cost, and the pupils share the rest equally.",
  givens: [
    given(1, "Pupils", "", "40", "60", "1"),
    given(2, "Ticket price", "euros", "6.5", "12.5", "0.5"),
    given(3, "Coach hire", "euros", "300", "480", "20"),
    given(4, "Grant", "euros", "150", "150", "1"),
  ],
  parts: [
    Part {
      id: 11,
      prompt: "Find the cost of all the tickets.",
      unit: "euros",
      left: 1,
      operation: :multiply,
      right: 2,
      marks: 2,
    },
    Part {
      id: 12,
      prompt: "Find the whole cost of the trip.",
      unit: "euros",
      left: 11,
      operation: :add,
      right: 3,
      marks: 1,
    },
    Part {
      id: 13,
      prompt: "How much is left to pay after the grant?",
      unit: "euros",
      left: 12,
      operation: :subtract,
      right: 4,
      marks: 3,
    },
    Part {
      id: 14,
      prompt: "How much does each pupil pay?",
      unit: "euros",
      left: 13,
      operation: :divide,
      right: 1,
      rounding: :hundredths,
      marks: 4,
    },
  ],
}

fn given(id: Int, name: Str, unit: Str, lowest: Str, highest: Str, step: Str) -> Given {
  Given { id, name, unit, lowest: number(lowest), highest: number(highest), step: number(step) }
}

fn number(text: Str) -> Fraction { Fraction.read(text) else panic("{text} isn't a number") }
