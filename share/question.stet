// A question in linked parts, and how each part is worked out.
import ./fraction { Denominator, Fraction, Operation, Quotient }

pub const max_givens = 12
pub const max_parts = 26  // There's one for each letter.

// A form shows the message that follows each `where`.
pub type Title = Text
  where not it.is_blank() and it.char_count() <= 100, "Enter a title of up to 100 characters."

pub type Setting = Text where it.char_count() <= 2_000, "Keep this to 2,000 characters."

pub type Name = Text
  where not it.is_blank() and it.char_count() <= 40, "Enter a name of up to 40 characters."

pub type Prompt = Text
  where not it.is_blank() and it.char_count() <= 300, "Say what to find, in up to 300 characters."

pub type Unit = Text where it.char_count() <= 12, "Keep the unit to 12 characters."
pub type Marks = Int where 1 <= it <= 20, "Give from 1 to 20 marks."

// A starting number. Each student gets one of lowest, lowest + step and so on, up to highest.
pub data Given {
  key id: Int,
  name: Name,
  unit: Unit = "",
  lowest: Fraction,
  highest: Fraction,
  step: Fraction,
}

pub table Rounding | scale: Denominator? | words: Str {
  exact            | none                | "no rounding"
  units            | 1                   | "the nearest whole number"
  tenths           | 10                  | "1 decimal place"
  hundredths       | 100                 | "2 decimal places"
  thousandths      | 1_000               | "3 decimal places"
}

// `left` and `right` are each the id of a starting number or of an earlier part.
pub data Part {
  key id: Int,
  prompt: Prompt,
  unit: Unit = "",
  left: Int,
  operation: Operation,
  right: Int,
  rounding: Rounding = :exact,
  marks: Marks = 1,
}

pub data Question {
  title: Title,
  setting: Setting = "",
  shows_formulas: Bool = false,
  givens: List<Given> = [],
  parts: List<Part> = [],
} where givens.size <= max_givens and parts.size <= max_parts

// Where one of a part's two numbers comes from, by its position in the question.
pub type Source = given(Size) | part(Size)

pub fn Question.source_of(self, id: Int) -> Source? {
  claim match result {
    some(:given(at)) => @givens.get(at)?.id == id
    some(:part(at)) => @parts.get(at)?.id == id
    none => @givens.all(given => given.id != id) and @parts.all(part => part.id != id)
  }

  claim if @has_distinct_ids() {
    (every at, given in @givens {
      if given.id == id { result == :given(at) }
    })
      and every at, part in @parts {
        if part.id == id { result == :part(at) }
      }
  }

  if @givens.find_where(given => given.id == id) is some(at) { return :given(at) }
  :part(try @parts.find_where(part => part.id == id))
}

// If two things had one id, a part that names it could mean either.
pub fn Question.has_distinct_ids(self) -> Bool {
  (every i, given in @givens { @givens[..i].all(earlier => earlier.id != given.id) })
    and (every i, part in @parts { @parts[..i].all(earlier => earlier.id != part.id) })
    and @parts.all(part => @givens.all(given => given.id != part.id))
}

pub fn Question.total_marks(self) -> Int { @parts.sum(part => part.marks) }

// `numbers` has one student's starting numbers, and `earlier` a value for each part so far.
pub fn Question.value_of(self, id: Int, numbers: [Fraction], earlier: [Fraction]) -> Fraction? {
  claim if result is some(value) {
    (any at, given in @givens { given.id == id and numbers.get(at) == value })
      or (any at, part in @parts { part.id == id and earlier.get(at) == value })
  }

  claim if @has_distinct_ids() {
    (every at, given in @givens {
      if given.id == id { result == numbers.get(at) }
    })
      and every at, part in @parts {
        if part.id == id { result == earlier.get(at) }
      }
  }

  match try @source_of(id) {
    :given(at) => numbers.get(at)
    :part(at) => earlier.get(at)
  }
}

// What a part means, for the claims: its left number and then its right go into its operation, and
// that's rounded as it asks. It makes no difference how long the result is before rounding.
pub spec fn Question.gives(
  self,
  part: Part,
  numbers: [Fraction],
  earlier: [Fraction],
  value: Fraction,
) -> Bool {
  @value_of(part.left, numbers, earlier) is some(left)
    and @value_of(part.right, numbers, earlier) is some(right)
    and part.operation.quotient(left, right) is some(exact)
    and part.rounding.gives(exact, value)
}

// This doesn't read the column `scale`, or a mistake there would change the claims too.
pub spec fn Rounding.gives(self, exact: Quotient, value: Fraction) -> Bool {
  match self {
    :exact => value.is_ratio(exact.top, exact.bottom)
    :units => value.is_rounding_of(exact, 1)
    :tenths => value.is_rounding_of(exact, 10)
    :hundredths => value.is_rounding_of(exact, 100)
    :thousandths => value.is_rounding_of(exact, 1_000)
  }
}

// Given the true values as `earlier`, this is the part's true value. Given a student's own answers,
// it's what follows from them.
pub fn Question.work_out(self, part: Part, numbers: [Fraction], earlier: [Fraction]) -> Fraction? {
  claim every value: Fraction { (result == value) == @gives(part, numbers, earlier, value) }

  part.rounding.apply(try @unrounded(part, numbers, earlier))
}

fn Question.unrounded(self, part: Part, numbers: [Fraction], earlier: [Fraction]) -> Quotient? {
  left = try @value_of(part.left, numbers, earlier)
  right = try @value_of(part.right, numbers, earlier)
  part.operation.quotient(left, right)
}

// Returns every part's true value, or none if one of them can't be worked out in 18 digits, before
// it's rounded as well as after. To allow more would change the order in which open exams deal.
pub fn Question.solve(self, numbers: [Fraction]) -> List<Fraction>? {
  claim if result is some(values) { @is_solution(numbers, values) }

  var values = List<Fraction>()
  for part in @parts {
    if @unrounded(part, numbers, values)?.reduced() is none { return none }
    values.push(try @work_out(part, numbers, values))
  }

  values
}

pub fn Question.is_solution(self, numbers: [Fraction], values: [Fraction]) -> Bool {
  claim result
    == (values.size == @parts.size
      and every at, part in @parts { @gives(part, numbers, values[..at], values[at]) })

  values.size == @parts.size
    and every at in 0..values.size { @work_out(@parts[at], numbers, values[..at]) == values[at] }
}

pub fn Rounding.apply(self, exact: Quotient) -> Fraction? {
  claim every value: Fraction { (result == value) == @gives(exact, value) }

  if @scale is some(scale) { exact.rounded(scale) } else { exact.reduced() }
}

// An answer is handed back if rounding would change it. That never befalls one that would earn
// marks.
pub proof fn results_are_rounded(
  question: Question,
  part: Part,
  numbers: [Fraction],
  earlier: [Fraction],
  value: Fraction,
) {
  claim if question.gives(part, numbers, earlier, value) {
    part.rounding.gives(value.as_quotient(), value)
  }
}

// The first part is "a".
pub fn letter(position: Int) -> Text { "{Char(u8(position + Int('a')))}" }
