import ../src/example { school_trip }
import ../src/helpers/samples { numbers_in }

test "each part is worked out from the ones before it" {
  // 47 × 8.5 = 399.5, and 340 more is 739.5. Less 150 that's 589.5, and a 47th of it is 12.5425….
  expect school_trip.solve(numbers_in("47 8.5 340 150")) == numbers_in("399.5 739.5 589.5 12.54")
  expect school_trip.total_marks() == 10
}

test "a later part goes on from the rounded value" {
  var trip = copy school_trip
  trip.parts[0].rounding = :units
  trip.parts[3].rounding = :exact
  expect trip.solve(numbers_in("47 8.5 340 150")) == numbers_in("400 740 590 590/47")
}

test "there's no solution if a part divides by zero" {
  expect school_trip.solve(numbers_in("0 8.5 340 150")) is none
}

test "there's no solution if a part uses itself, a later part or one that has gone" {
  var trip = copy school_trip
  trip.parts[1].right = each(12, 13, 99)
  expect trip.solve(numbers_in("47 8.5 340 150")) is none
}

expect letter(0) == "a" and letter(max_parts - 1) == "z"
