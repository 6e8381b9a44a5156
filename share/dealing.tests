import ../src/example { school_trip }
import ../src/helpers/samples { number, trip_for }

fn pupils_by_seat(trip: Question, seed: Int, seats: Size) -> List<Text> {
  List.filled_by(seats, seat => "{(deal_for_seat(trip, seed, seat) else never).numbers[0]}")
}

test "no two students get the same numbers while there are others to give" (seed: Int) {
  expect pupils_by_seat(trip_for("40", "59"), seed, 20).sorted()
    == List.filled_by(20, at => "{40 + at}")
}

test "numbers go up by their step, and never past the highest" {
  expect pupils_by_seat(trip_for("1", "2.9", "0.5"), 7, 4).sorted() == ["1", "1.5", "2", "2.5"]
  expect deals(trip_for("1", "2.9", "0.5"), 7, 100).size == 4
}

test "nobody has to divide by zero, and no set is dealt twice" {
  (trip, seed) = (trip_for("-1", "1"), each(0..5))
  expect pupils_by_seat(trip, seed, 2).sorted() == ["-1", "1"]
  expect deal_for_seat(trip, seed, each(2, 3)) is none
}

// An exam may be open during an upgrade. If its order changed, a latecomer could get a used set.
test "a seed deals the sets that it always has" {
  expect deals(school_trip, 7, 3).map(deal => deal.numbers.map(it => "{it}").join(" "))
    == ["54 8 460 150", "60 12 300 150", "48 7 400 150"]
}

// The grant's share is 1/10^17 ÷ Pupils, which rounds to 0. From 10 pupils on, it's too long before
// it's rounded.
test "a seed passes over the sets that it always has" {
  var trip = trip_for("1", "60")
  tiny = number("0.00000000000000001")
  trip.givens[3] = Given { ..trip.givens[3], lowest: tiny, highest: tiny }
  (trip.parts[2].right, trip.parts[3].left) = (3, 4)
  expect deals(trip, 7, 60).map(deal => deal.numbers[0].numerator) == [7, 3, 4, 8, 5, 1, 9, 6, 2]
}
