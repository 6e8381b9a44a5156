import ../share/question { Part }
import ./example { school_trip }
import ./helpers/samples { paper_with }

fn marked(answers: Str, trip: Question = school_trip, credited: [Int] = []) -> Text {
  written = paper_with(answers, trip)
  "{verdicts(trip, written).map(it => it.name).join(" ")}: {score(trip, written, credited)}"
}

expect marked("400 700.0 1100/2 11") == "right right right right: 10"
expect marked("") == "unanswered unanswered unanswered unanswered: 0"

test "one slip costs only its own part" {
  expect marked("410 710 560 11.2") == "wrong followed followed followed: 8"
  expect marked("400 710 560 11.2") == "right wrong followed followed: 9"
  expect marked("400 700 560 11.2") == "right right wrong followed: 7"
  expect marked("400 700 550 11.2") == "right right right wrong: 6"
}

test "a second slip costs again, and is then followed too" {
  expect marked("410 720 570 11.4") == "wrong wrong followed followed: 7"
}

test "an answer has to follow from what she wrote, and not from what she should have" {
  expect marked("410 720 560") == "wrong wrong wrong unanswered: 0"
}

test "the true value earns its marks even after a slip" {
  expect marked("410 700 550 11") == "wrong right right right: 8"
}

test "nearly following isn't enough" {
  expect marked("410 710.0000000001") == "wrong wrong unanswered unanswered: 0"
}

test "a revealed part earns nothing, and she goes on from its true value" {
  expect marked("? ? ? ?") == "revealed revealed revealed revealed: 0"
  expect marked("410 ? 550 11") == "wrong revealed right right: 7"
  expect marked("410 ? 560 11.2") == "wrong revealed wrong followed: 4"
}

test "what follows is rounded as the part asks" {
  expect marked("400 700 550.25 11.01") == "right right wrong followed: 7"
  expect marked("400 700 550.24 11.01") == "right right wrong wrong: 3"
}

// She has copied all the digits that her calculator shows. Their square has 20, and is 0.1836….
test "what follows may have any number of digits before it's rounded" {
  var trip = copy school_trip
  trip.parts[3] = Part { ..trip.parts[3], operation: :multiply, right: 13 }  // (c) × (c)
  expect marked("400 700 0.4285714286 0.18", trip) == "right right wrong followed: 7"
  expect marked("400 700 0.4285714286 0.19", trip) == "right right wrong wrong: 3"
}

test "a part that uses two of her answers follows from both" {
  var trip = copy school_trip
  trip.parts[3].right = 11  // (c) ÷ (a), which is truly 1.375
  expect marked("100 400 250 2.5", trip) == "wrong followed followed followed: 8"
  expect marked("100 400 250 {each("0.63", "5.5")}", trip) == "wrong followed followed wrong: 4"
}

test "if she would have to divide by her own zero, only the true value earns marks" {
  var trip = copy school_trip
  trip.parts[3].right = 11
  expect marked("0 300 150 0", trip) == "wrong followed followed wrong: 4"
  expect marked("0 300 150 1.38", trip) == "wrong followed followed right: 8"
}

// ## Credits

test "a credited part earns its marks once, whether she got it right or wrong or never reached it" {
  expect marked("400 700 550 11", credited: [2]) == "right right right right: 10"
  expect marked("400 700 650 13", credited: [2]) == "right right wrong followed: 10"
  expect marked("400 700 650 13", credited: [3]) == "right right wrong followed: 7"
  expect marked("400", credited: [2]) == "right unanswered unanswered unanswered: 5"
  expect marked("", credited: [3, 0]) == "unanswered unanswered unanswered unanswered: 6"
}

test "a revealed part earns nothing even if it's credited" {
  expect marked("400 700 ? 12", credited: [2, 3]) == "right right revealed wrong: 7"
}
