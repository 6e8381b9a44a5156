fn shown(scores: [Int]) -> Text? { average(scores).map(mean => "{mean}") }

test "an average is rounded to one decimal place, with a half going up" {
  expect shown(List.filled(7, 7) + List.filled(13, 6)) == "6.4"
  expect shown(List.filled(19, 10) + [9]) == "10.0"
  expect shown(List.filled(19, 0) + [3]) == "0.2"
  expect shown([10, 7, 2]) == "6.3"
  expect shown([]) is none
}
