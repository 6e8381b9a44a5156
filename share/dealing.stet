// Deals each student personal starting numbers, with which every part can be worked out.
import random
import ./fraction { Fraction, Operation }
import ./question { Given, Question }

// One student's starting numbers, and each part's true value with them.
pub data Deal { numbers: List<Fraction>, true_values: List<Fraction> }

// The search stops here, since the ranges may not have as many sets as are wanted.
const max_draws = 2_000

// The first student to start has seat 0. A set is only repeated once they've all been dealt.
pub fn deal_for_seat(question: Question, seed: Int, seat: Size) -> Deal? {
  claim if result is some(deal) { question.is_solution(deal.numbers, deal.true_values) }

  found = deals(question, seed, seat + 1)
  if found.is_empty() { none } else { found[seat % found.size] }
}

// Returns up to `wanted` deals. A seed always gives the same ones, in the same order.
pub fn deals(question: Question, seed: Int, wanted: Int) -> List<Deal> {
  claim every deal in result { question.is_solution(deal.numbers, deal.true_values) }
  claim every i, one in result {
    every j, other in result { i == j or one.numbers != other.numbers }
  }

  var rng = random.new(seed), tried = Set<List<Fraction>>(), found = List<Deal>()
  for _ in 0..max_draws {
    invariant every deal in found { tried.has(deal.numbers) }

    if found.size >= wanted { break }
    numbers = draw(question.givens, edit rng) else continue
    if tried.has(numbers) { continue }
    tried.add(numbers)
    true_values = question.solve(numbers) else continue
    found.push(Deal { numbers, true_values })
  }

  found
}

fn draw(givens: [Given], edit rng: random.Rng) -> List<Fraction>? {
  var numbers = List<Fraction>()
  for given in givens {
    steps = fraction.whole(rng.below(try choice_count(given)))
    numbers.push(
      try Operation.add.apply(given.lowest, try Operation.multiply.apply(given.step, steps))
    )
  }

  numbers
}

// How many values a starting number can have, or none if its range makes no sense.
pub fn choice_count(given: Given) -> Int? {
  width = try Operation.subtract.apply(given.highest, given.lowest)
  if width.numerator == 0 { return 1 }
  if width.numerator < 0 or given.step.numerator <= 0 { return none }
  steps = try Operation.divide.apply(width, given.step)
  steps.numerator / steps.denominator + 1
}
