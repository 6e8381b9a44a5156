// What has to be put right before students can sit a question. The editor lists these as the
// examiner types, and the server won't open an exam that has one.
import ./dealing
import ./fraction { Fraction }
import ./question { Given, letter, Question }

// This is enough for a roomful of students to have different numbers.
const fewest_deals = 30

pub fn problems(question: Question, seed: Int) -> List<Text> {
  claim if result.is_empty() {
    question.has_distinct_ids() and dealing.deals(question, seed, 30).size >= 30
  }

  // So wherever two students' numbers differ, some part uses that number.
  claim if result.is_empty() {
    every given in question.givens {
      dealing.has_one_value(given)
        or any part in question.parts { part.left == given.id or part.right == given.id }
    }
  }

  // The editor draws each id at random, so it takes a direct call to repeat one.
  if not question.has_distinct_ids() {
    return ["Two of its starting numbers or parts have the same id. Remove one, and add it again."]
  }

  found = range_problems(question) + link_problems(question)
  if not found.is_empty() { return found }

  unused = question.givens.filter(given => varies_unused(question, given))
  if not unused.is_empty() {
    return unused.map(
      given => "“{given.name}” can take several values, but no part uses it. Use it in a part, or give it one value."
    )
  }

  prove every given in question.givens {
    dealing.choice_count(given) != 1 or dealing.has_one_value(given)
  } by {
    dealing.one_choice_is_one_value(given)
  }

  count = dealing.deals(question, seed, fewest_deals).size
  if count == 0 {
    ["With these starting numbers, a part divides by zero or needs more than 18 digits."]
  } else if count < fewest_deals {
    sets = count.with_noun("set", "sets")
    ["These ranges give just {sets} of numbers. Widen them to give at least {fewest_deals}."]
  } else {
    []
  }
}

fn range_problems(question: Question) -> List<Text> {
  if question.givens.is_empty() { return ["Add a starting number."] }
  question.givens.filter(given => dealing.choice_count(given) is none).map(range_problem)
}

// Why a range's values can't be counted.
fn range_problem(given: Given) -> Text {
  if given.lowest.is_at_most(given.highest) and given.step.numerator > 0 {
    "“{given.name}” has a range that's too wide, or steps that are too fine, for 18 digits."
  } else {
    "“{given.name}” has to go from low to high, in steps of more than zero."
  }
}

// Such a number would make sets differ where their answers don't.
fn varies_unused(question: Question, given: Given) -> Bool {
  dealing.choice_count(given) != 1
    and question.parts.all(part => part.left != given.id and part.right != given.id)
}

fn link_problems(question: Question) -> List<Text> {
  if question.parts.is_empty() { return ["Add a part."] }
  var found = List<Text>()
  for at, part in question.parts {
    if not (is_known_by(question, part.left, at) and is_known_by(question, part.right, at)) {
      found.push("Part ({letter(at)}) can only use starting numbers and the parts above it.")
    }
  }

  found
}

fn is_known_by(question: Question, id: Int, position: Int) -> Bool {
  match question.source_of(id) {
    some(:given(_)) => true
    some(:part(at)) => at < position
    none => false
  }
}

// ## Long answers
// These don't stop an exam from opening, since a student can write a fraction.

const calculator_digits = 10

pub fn long_answer_warning(question: Question, seed: Int) -> Text? {
  sample = dealing.deals(question, seed, fewest_deals)
  var names = List<Text>()
  for at, part in question.parts {
    if part.rounding is :exact and sample.any(deal => not fits_calculator(deal.true_values[at])) {
      names.push("({letter(at)})")
    }
  }

  last = try names.pop()
  listed = if names.is_empty() { last } else { "{names.join(", ")} and {last}" }
  "The true value of {listed} isn't always a decimal of up to {calculator_digits} digits, so students may have to write a fraction. Consider rounding."
}

// A 0 before the point isn't counted.
fn fits_calculator(value: Fraction) -> Bool {
  written = value.decimal() else return false
  (units, places) = (written.strip_prefix("-") else written).cut('.')
  (if units == "0" { 0 } else { units.size }) + (places?.size else 0) <= calculator_digits
}
