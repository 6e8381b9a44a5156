import ../src/example { school_trip }
import ../src/helpers/samples { numbers_in }

expect school_trip.parts.map(part => formula(school_trip, part))
  == ["Pupils × Ticket price", "(a) + Coach hire", "(b) − Grant", "(c) ÷ Pupils"]

fn share_of(left_to_pay: Str, pupils: Str) -> Text {
  numbers = numbers_in("{pupils} 8 300 150")
  equation(school_trip, school_trip.parts[3], numbers, numbers_in("0 0 {left_to_pay}"))
}

expect share_of("50", "4") == "50 ÷ 4 = 12.5"
expect share_of("-1", "3/7") == "(-1) ÷ (3/7) ≈ -2.33"
expect share_of("2.33333333333333333", "47") == "2.33333333333333333 ÷ 47 ≈ 0.05"
expect share_of("50", "0") == "50 ÷ 0 can't be worked out"
