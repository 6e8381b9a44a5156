import ../src/helpers/samples { number }

fn worked(left: Str, operation: Operation, right: Str) -> Text? {
  operation.apply(number(left), number(right)).map(value => "{value}")
}

test "the four operations are exact" {
  expect worked("0.1", :add, "0.2") == "0.3"
  expect worked("2", :subtract, "2.05") == "-0.05"
  expect worked("10/3", :multiply, "3") == "10"
  expect worked("10", :divide, "-6") == "-5/3"
}

test "there's no result for a division by zero, or with too many digits" {
  expect worked(each("0", "5"), :divide, "0") is none
  expect worked("999999999999999999", :add, "1") is none
  expect worked("1/1000000000", :divide, "1000000000") is none
  expect worked("999999999999999998/7", :multiply, "7/999999999999999998") == "1"
}

test "a number may be written in several ways" {
  expect number(each("0.5", ".5", " 0.50 ", "1/2", "2 / 4", "1.5/3", "-1/-2")) == number("0.5")
  expect number(each("-3", "−3", "-3.", "6/-2")) == whole(-3)
  expect number("-0") == whole(0)
}

test "text that could be misread is refused" {
  expect Fraction.read(each("", "-", ".", "1,250", "3 1/2", "1/0", "1/2/3", "1.2.3")) is none
  expect Fraction.read(each("--1", "1e3", "1.-5", "5 kg", "2+2", "1000000000000000000")) is none
}

test "a half is rounded away from zero" {
  expect number("2.345").as_quotient().rounded(100) == number("2.35")
  expect number("-2.5").as_quotient().rounded(1) == whole(-3)
  expect number("10/3").as_quotient().rounded(10) == number("3.3")
}

fn to_thousandths(left: Str, operation: Operation, right: Str) -> Text? {
  operation.quotient(number(left), number(right))?.rounded(1_000).map(value => "{value}")
}

test "the longest results are rounded, unless they're still too long" {
  (over_one, under_one) =
    ("999999999999999999/999999999999999998", "999999999999999996/999999999999999997")
  expect to_thousandths(over_one, :add, under_one) == "2"
  expect to_thousandths(under_one, :divide, "-{over_one}") == "-1"
  expect to_thousandths("1.0005", :multiply, over_one) == "1.001"
  expect to_thousandths("1.0005", :multiply, under_one) == "1"
  expect to_thousandths("999999999999999999", :multiply, each("2", "999999999999999999")) is none
}

// Numbers are saved as their text, so this is what keeps a paper the same through a restart.
test "a number is read back from its text" (top: Numerator, bottom: Denominator, twos: u8) {
  for below in [bottom, 1 << (twos % 59), 1000] {
    value = ratio(top, below) else panic("both of its halves fit")
    expect Fraction.read("{value}") == value
  }
}
