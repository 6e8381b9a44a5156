import ../src/example { school_trip }
import ./fraction { Numerator }
import ../src/helpers/samples { ranging, squares, trip_for }

expect problems(school_trip, 1).is_empty()
expect problems(Question { title: "Empty" }, 1) == ["Add a starting number.", "Add a part."]

test "a range has to go upward" {
  trip = each(trip_for("60", "40"), trip_for("40", "90", "0"), trip_for("90", "40", "-1"))
  expect problems(trip, 1) == ["“Pupils” has to go from low to high, in steps of more than zero."]
}

const too_long = "“Pupils” has a range that's too wide, or steps that are too fine, for 18 digits."

test "a range that needs over 18 digits is told so" {
  expect problems(trip_for("-999999999999999999", "999999999999999999"), 1) == [too_long]
  expect problems(trip_for("0", "1000000000000", "0.000001"), 1) == [too_long]
}

test "what's said of a range is true of it" (low: Numerator, high: Numerator, fineness: Numerator) {
  (lowest, highest) = each((low, high), (-fraction.largest, high), (low, -fraction.largest))
  step = if fineness == 0 { "0" } else { "1/{fineness}" }
  told = range_problems(trip_for("{lowest}", "{highest}", step))
  if lowest > highest or (lowest < highest and fineness <= 0) {
    expect told == ["“Pupils” has to go from low to high, in steps of more than zero."]
  } else if i128(highest - lowest) * fineness > fraction.largest {
    expect told == [too_long]
  } else {
    expect told.is_empty()
  }
}

test "a part can't use itself, a later part or one that has gone" {
  var trip = copy school_trip
  id = each(12, 13, 99)
  if each(true, false) { trip.parts[1].left = id } else { trip.parts[1].right = id }
  expect problems(trip, 1) == ["Part (b) can only use starting numbers and the parts above it."]
}

test "only the sets of numbers that work count toward the 30" {
  expect problems(trip_for("0", "30"), 1).is_empty()
  expect problems(trip_for("0", "29"), 1)[0].contains("just 29 sets")
  expect problems(trip_for("0", "0"), 1)[0].contains("divides by zero")
}

fn trip_with(spares: [Given]) -> Question {
  Question { ..school_trip, givens: school_trip.givens + spares }
}

test "each unused number is named if it can take several values, even where others vary" {
  found = problems(trip_with([ranging(5, "Teachers", "2", "3"), ranging(6, "Age", "9", "12")]), 1)
  expect found.map(problem => Text(problem.cut(' ').0)) == ["“Teachers”", "“Age”"]
  expect problems(trip_with([ranging(5, "Teachers", "2", each("2", "2.9"))]), 1).is_empty()
}

test "a decimal that never ends is warned of" {
  var trip = copy school_trip
  trip.parts[3].rounding = :exact
  expect long_answer_warning(trip, 1)?.contains("of (d) isn't") == true
}

test "a long answer in just one of the 30 sets is warned of, unless its part is rounded" {
  // Only 100,000 has a square of 11 digits.
  var large = Question { ..squares, givens: [ranging(1, "Side", "99971", "100000")] }
  expect long_answer_warning(large, each(0..5))?.contains("of (a) isn't") == true
  large.parts[0].rounding = :units
  expect long_answer_warning(large, 1) is none
}
