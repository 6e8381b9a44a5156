// Deals each student personal starting numbers, with which every part can be worked out.
import random
import ./fraction { Fraction, Numerator, Operation }
import ./question { Given, Question }

// One student's starting numbers, and each part's true value with them.
pub data Deal { numbers: List<Fraction>, true_values: List<Fraction> }

// The search stops here, since the ranges may not have as many sets as are wanted.
const max_draws = 2_000

// The first student to start has seat 0. Returns none once every set has been dealt.
pub fn deal_for_seat(question: Question, seed: Int, seat: Size) -> Deal? {
  claim if result is some(deal) { question.is_solution(deal.numbers, deal.true_values) }
  claim if result is some(deal) { are_in_range(question.givens, deal.numbers) }
  claim (result is none) == (seat >= all_sets(question, seed).size)
  claim if result is some(deal) { deal.numbers == all_sets(question, seed)[seat] }

  deals(question, seed, seat + 1).get(seat)
}

// How many students can be dealt numbers.
pub fn set_count(question: Question, seed: Int) -> Int {
  claim result == all_sets(question, seed).size

  deals(question, seed, Int.max_value()).size
}

// Returns up to `wanted` deals. A seed always gives the same ones, in the same order.
pub fn deals(question: Question, seed: Int, wanted: Int) -> List<Deal> {
  claim every deal in result { question.is_solution(deal.numbers, deal.true_values) }
  claim every deal in result { are_in_range(question.givens, deal.numbers) }
  claim every i, one in result {
    every j, other in result { i == j or one.numbers != other.numbers }
  }

  claim result.size == min(max(wanted, 0), all_sets(question, seed).size)
  claim every at, deal in result { deal.numbers == all_sets(question, seed)[at] }

  var rng = random.new(seed), tried = Set<List<Fraction>>(), found = List<Deal>()
  for draws in 0..max_draws {
    invariant every deal in found { tried.has(deal.numbers) }
    invariant identical(rng, rng_after(question.givens, seed, draws))
    invariant found.size <= max(wanted, 0)
    invariant found.map(deal => deal.numbers) == sets_after(question, seed, draws)
    invariant every set in tried {
      sets_after(question, seed, draws).has(set) or question.solve(set) is none
    }

    proof later_draws_only_add(question, seed, draws, max_draws)
    if found.size >= wanted { break }
    numbers = draw(question.givens, edit rng) else continue
    if tried.has(numbers) { continue }
    tried.add(numbers)
    true_values = question.solve(numbers) else continue
    found.push(Deal { numbers, true_values })
  }

  found
}

fn draw(givens: [Given], edit rng: random.Rng) -> List<Fraction>? {
  claim if result is some(drawn) { are_in_range(givens, drawn) }

  var numbers = List<Fraction>()
  for given in givens {
    numbers.push(try choice(given, rng.below(try choice_count(given))))
  }

  numbers
}

// The value that's this many steps above the lowest.
fn choice(given: Given, steps: Numerator) -> Fraction? {
  proved require choice_count(given) is some(count) and 0 <= steps < count
  claim if result is some(value) { is_in_range(given, value) }

  rise = try Operation.multiply.apply(given.step, fraction.whole(steps))
  number = try Operation.add.apply(given.lowest, rise)
  proof if steps > 0
      and Operation.subtract.apply(given.highest, given.lowest) is some(width)
      and Operation.divide.apply(width, given.step) is some(most) {
    fraction.multiplying_keeps_order(given.step, fraction.whole(steps), most, rise, width)
    fraction.adding_keeps_order(given.lowest, rise, width, number, given.highest)
    fraction.adding_keeps_order(given.lowest, fraction.whole(0), rise, given.lowest, number)
    prove Operation.subtract.gives(number, given.lowest, rise)
    prove Operation.divide.gives(rise, given.step, fraction.whole(steps))
  }

  number
}

// How many values a starting number can have, or none if its range makes no sense or counting them
// takes over 18 digits.
pub fn choice_count(given: Given) -> Int? {
  width = try Operation.subtract.apply(given.highest, given.lowest)
  if width.numerator == 0 { return 1 }
  if width.numerator < 0 or given.step.numerator <= 0 { return none }
  steps = try Operation.divide.apply(width, given.step)
  steps.numerator / steps.denominator + 1
}

pub fn are_in_range(givens: [Given], numbers: [Fraction]) -> Bool {
  numbers.size == givens.size and every at, given in givens { is_in_range(given, numbers[at]) }
}

// Whether a number is from the lowest to the highest, and a whole number of steps above the lowest.
fn is_in_range(given: Given, number: Fraction) -> Bool {
  if not (given.lowest.is_at_most(number) and number.is_at_most(given.highest)) { return false }
  if number == given.lowest { return true }
  rise = Operation.subtract.apply(number, given.lowest) else return false
  Operation.divide.apply(rise, given.step)?.denominator == 1
}

pub spec fn has_one_value(given: Given) -> Bool {
  every number: Fraction {
    if is_in_range(given, number) { number == given.lowest }
  }
}

pub proof fn one_choice_is_one_value(given: Given) {
  claim if choice_count(given) == 1 { has_one_value(given) }

  if choice_count(given) != 1 { return }
  prove every number: Fraction { not is_in_range(given, number) or number == given.lowest } by {
    only_choice_is_lowest(given, number)
  }
}

proof fn only_choice_is_lowest(given: Given, number: Fraction) {
  require choice_count(given) == 1
  claim if is_in_range(given, number) { number == given.lowest }

  if not is_in_range(given, number) or number == given.lowest { return }
  width = Operation.subtract.apply(given.highest, given.lowest) else return
  prove Operation.add.gives(given.lowest, width, given.highest)
  prove not number.is_at_most(given.lowest)
  if width.numerator == 0 {
    prove given.highest == given.lowest
    return
  }

  rise = Operation.subtract.apply(number, given.lowest) else return
  most = Operation.divide.apply(width, given.step) else return
  steps = Operation.divide.apply(rise, given.step) else return
  prove Operation.add.gives(given.lowest, rise, number)
  prove Operation.multiply.gives(given.step, steps, rise)
  if steps.numerator > 0 {
    // A whole step would pass the highest.
    fraction.multiplying_keeps_order(given.step, most, steps, width, rise)
    fraction.adding_keeps_order(given.lowest, width, rise, given.highest, number)
    prove number.equals(given.highest)
  }
}

// ## The order of the sets, for the claims

// Every workable set of numbers that the search finds, in the order in which they're dealt.
pub spec fn all_sets(question: Question, seed: i128) -> [List<Fraction>] {
  claim every i, one in result {
    every j, other in result { i == j or one != other }
  }

  sets_after(question, seed, max_draws)
}

pub spec fn is_among_first(
  question: Question,
  seed: i128,
  count: Int,
  numbers: List<Fraction>,
) -> Bool {
  any seat, set in all_sets(question, seed) { seat < count and set == numbers }
}

spec fn sets_after(question: Question, seed: i128, draws: Int) -> [List<Fraction>] {
  claim every i, one in result {
    every j, other in result { i == j or one != other }
  }

  if draws <= 0 { return [] }
  earlier = sets_after(question, seed, draws - 1)
  var rng = rng_after(question.givens, seed, draws - 1)
  numbers = draw(question.givens, edit rng) else return earlier
  if earlier.has(numbers) or question.solve(numbers) is none {
    earlier
  } else {
    earlier + [numbers]
  }
}

spec fn rng_after(givens: [Given], seed: i128, draws: Int) -> random.Rng {
  if draws <= 0 { return random.new(seed) }
  var rng = rng_after(givens, seed, draws - 1)
  _ = draw(givens, edit rng)
  rng
}

proof fn later_draws_only_add(question: Question, seed: i128, draws: Int, more: Int) {
  require 0 <= draws <= more

  spec early = sets_after(question, seed, draws)
  spec late = sets_after(question, seed, more)
  claim early.size <= late.size and late[..early.size] == early

  if draws < more { later_draws_only_add(question, seed, draws, more - 1) }
}
