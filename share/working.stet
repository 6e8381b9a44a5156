// Writes out a question's numbers and sums for people to read.
import ./fraction { Fraction }
import ./question { letter, Part, Question }

pub data StartingNumber { name: Text, value: Fraction, unit: Text }

pub fn starting_numbers(question: Question, numbers: [Fraction]) -> List<StartingNumber> {
  List.filled_by(question.givens.size, at => {
    given = question.givens[at]
    StartingNumber { name: given.name, value: numbers[at], unit: given.unit }
  })
}

// As in "(a) + Coach hire".
pub fn formula(question: Question, part: Part) -> Text {
  "{name_of(question, part.left)} {part.operation.sign} {name_of(question, part.right)}"
}

fn name_of(question: Question, id: Int) -> Text {
  match question.source_of(id) {
    some(:given(at)) => question.givens[at].name
    some(:part(at)) => "({letter(at)})"
    none => "?"
  }
}

// As in "399.5 + 340 = 739.5". The part may only use `numbers` and `earlier`, as it does in any
// question that has a solution.
pub fn equation(question: Question, part: Part, numbers: [Fraction], earlier: [Fraction]) -> Text {
  left = question.value_of(part.left, numbers, earlier) else panic("a part has a broken link")
  right = question.value_of(part.right, numbers, earlier) else panic("a part has a broken link")
  sum = "{as_operand(left)} {part.operation.sign} {as_operand(right)}"
  value = question.work_out(part, numbers, earlier) else return "{sum} can't be worked out"
  if part.operation.apply(left, right) == value { "{sum} = {value}" } else { "{sum} ≈ {value}" }
}

// Without the brackets, "6 ÷ 2/3" could be read two ways.
fn as_operand(value: Fraction) -> Text {
  if value.numerator < 0 or value.decimal() is none { "({value})" } else { "{value}" }
}
