// Exact numbers. Marks depend on two values being equal, so nothing here uses a float.

// A numerator or a denominator has at most 18 digits, so a product of two fits in an i128.
pub const largest = 999_999_999_999_999_999

pub type Numerator = Int where -largest <= it <= largest
pub type Denominator = Int where 1 <= it <= largest

pub type Fraction { pub readonly numerator: Numerator, pub readonly denominator: Denominator }
  // So a number has just one form, and `==` compares values.
  claim is_reduced(@numerator, @denominator)

// No equal fraction has a smaller denominator.
spec fn is_reduced(numerator: Int, denominator: Int) -> Bool {
  opaque

  every top: Numerator {
    every bottom: Denominator {
      if numerator * bottom == top * denominator { denominator <= bottom }
    }
  }
}

pub table Operation | sign: Str {
  add               | "+"
  subtract          | "−"
  multiply          | "×"
  divide            | "÷"
}

pub fn whole(number: Numerator) -> Fraction { Fraction { numerator: number, denominator: 1 } }

// Returns top / bottom in its lowest terms, or none if that has no value or too many digits.
pub fn ratio(top: i128, bottom: i128) -> Fraction? {
  require top > i128.min_value() and bottom > i128.min_value()
  claim every value: Fraction {
    (result == value) == (bottom != 0 and value.is_ratio(top, bottom))
  }

  claim if bottom != 0 and -largest <= top <= largest and -largest <= bottom <= largest {
    result is not none
  }

  if bottom == 0 { return none }
  (above, below) = lowest_terms(top.abs(), bottom.abs())
  spec signed = if (top < 0) == (bottom < 0) { above } else { -above }
  proof sign_keeps_reduced(above, below)
  prove every value: Fraction {
    value.is_ratio(top, bottom) == (value.numerator == signed and value.denominator == below)
  } by {
    has_one_form(value, signed, below)
  }

  Fraction {
    numerator: try Numerator.of(if (top < 0) == (bottom < 0) { above } else { -above }),
    denominator: try Denominator.of(below),
  }
}

// This is Euclid's algorithm, which builds the reduced fraction on its way back.
fn lowest_terms(top: i128, bottom: i128) -> (i128, i128) {
  require top >= 0 and bottom > 0
  decreases bottom
  claim result.0 * bottom == top * result.1
  claim 0 <= result.0 <= top and 0 < result.1 <= bottom
  claim is_reduced(result.0, result.1)

  (units, rest) = (top / bottom, top % bottom)
  if rest == 0 { return (units, 1) }

  // allow(deep-input): Euclid takes fewer than 200 steps on numbers of 128 bits.
  (below, above) = lowest_terms(bottom, rest)
  proof step_keeps_reduced(units, below, above)
  (units * below + above, below)
}

proof fn step_keeps_reduced(units: Int, below: Int, above: Int) {
  require units >= 0, below > 0, above > 0, is_reduced(below, above)
  claim is_reduced(units * below + above, below)

  prove every top: Numerator {
    every bottom: Denominator {
      if (units * below + above) * bottom == top * below { below <= bottom }
    }
  } by {
    // Undoing the step on an equal fraction gives one that's equal to below / above.
    rest = top - units * bottom
    reduced_is_least(below, above, bottom, rest)
  }
}

proof fn reduced_is_least(numerator: Int, denominator: Int, top: Numerator, bottom: Denominator) {
  require denominator > 0, is_reduced(numerator, denominator)
  claim if numerator * bottom == top * denominator {
    denominator <= bottom and max(numerator, -numerator) <= max(top, -top)
  }
}

proof fn sign_keeps_reduced(numerator: Int, denominator: Int) {
  require denominator > 0, is_reduced(numerator, denominator)
  claim is_reduced(-numerator, denominator)

  prove every top: Numerator {
    every bottom: Denominator {
      if -numerator * bottom == top * denominator { denominator <= bottom }
    }
  } by {
    reduced_is_least(numerator, denominator, -top, bottom)
  }
}

// A Fraction that's equal to a reduced one has the same two halves.
proof fn has_one_form(value: Fraction, numerator: Int, denominator: Int) {
  require denominator > 0, is_reduced(numerator, denominator)
  claim if value.is_ratio(numerator, denominator) {
    value.numerator == numerator and value.denominator == denominator
  }
}

pub spec fn Fraction.is_ratio(self, top: Int, bottom: Int) -> Bool {
  @numerator * bottom == top * @denominator
}

pub fn Fraction.equals(self, other: Fraction) -> Bool {
  claim result == @is_ratio(other.numerator, other.denominator)
  claim result == (self == other)

  i128(@numerator) * other.denominator == i128(other.numerator) * @denominator
}

pub fn Fraction.is_at_most(self, other: Fraction) -> Bool {
  i128(@numerator) * other.denominator <= i128(other.numerator) * @denominator
}

// ## Arithmetic

// A result before it's reduced or rounded, which may be too long to be a Fraction.
pub type Quotient { pub readonly top: i128, pub readonly bottom: i128 }
  where top > i128.min_value() and bottom > 0

pub fn Fraction.as_quotient(self) -> Quotient { Quotient { top: @numerator, bottom: @denominator } }

// Returns none if it still has too many digits.
pub fn Quotient.reduced(self) -> Fraction? { ratio(@top, @bottom) }

// Whether the result is top / bottom. Subtracting undoes adding, and dividing undoes multiplying.
spec fn Operation.comes_to(self, left: Fraction, right: Fraction, top: Int, bottom: Int) -> Bool {
  (c, d) = (right.numerator, right.denominator)
  match self {
    :add => top * (left.denominator * d) == (left.numerator * d + c * left.denominator) * bottom
    :subtract => left.is_ratio(top * d + c * bottom, bottom * d)
    :multiply => top * (left.denominator * d) == (left.numerator * c) * bottom
    :divide => c != 0 and left.is_ratio(top * c, bottom * d)
  }
}

pub spec fn Operation.gives(self, left: Fraction, right: Fraction, value: Fraction) -> Bool {
  @comes_to(left, right, value.numerator, value.denominator)
}

pub fn Operation.quotient(self, left: Fraction, right: Fraction) -> Quotient? {
  // The claims about marks rely on these, so no result may be left out for being too long.
  claim (result is none) == (self is :divide and right.numerator == 0)
  claim if result is some(exact) { @comes_to(left, right, exact.top, exact.bottom) }

  (a, b) = (i128(left.numerator), i128(left.denominator))
  (c, d) = (i128(right.numerator), i128(right.denominator))
  match self {
    :add => Quotient { top: a * d + c * b, bottom: b * d }
    :subtract => Quotient { top: a * d - c * b, bottom: b * d }
    :multiply => Quotient { top: a * c, bottom: b * d }
    :divide if c == 0 => none
    :divide => Quotient { top: if c < 0 { -a * d } else { a * d }, bottom: b * c.abs() }
  }
}

// Returns none for a division by zero, or a result with too many digits.
pub fn Operation.apply(self, left: Fraction, right: Fraction) -> Fraction? {
  claim every value: Fraction { (result == value) == @gives(left, right, value) }

  // Saved numbers are read with this, so having it call `quotient` would count as a new format.
  (a, b) = (i128(left.numerator), i128(left.denominator))
  (c, d) = (i128(right.numerator), i128(right.denominator))
  match self {
    :add => ratio(a * d + c * b, b * d)
    :subtract => ratio(a * d - c * b, b * d)
    :multiply => ratio(a * c, b * d)
    :divide => ratio(a * d, b * c)
  }
}

pub proof fn adding_keeps_order(
  start: Fraction,
  less: Fraction,
  more: Fraction,
  low: Fraction,
  high: Fraction,
) {
  require Operation.add.gives(start, less, low), Operation.add.gives(start, more, high)
  require less.is_at_most(more)
  claim low.is_at_most(high)

  prove lead(high, low) * (less.denominator * more.denominator * start.denominator)
    == lead(more, less) * (low.denominator * high.denominator * start.denominator)
}

pub proof fn multiplying_keeps_order(
  factor: Fraction,
  less: Fraction,
  more: Fraction,
  low: Fraction,
  high: Fraction,
) {
  require Operation.multiply.gives(factor, less, low), Operation.multiply.gives(factor, more, high)
  require less.is_at_most(more), factor.numerator >= 0
  claim low.is_at_most(high)

  prove lead(high, low) * (less.denominator * more.denominator * factor.denominator)
    == lead(more, less) * (low.denominator * high.denominator * factor.numerator)
}

// The numerator of a − b, before it's reduced.
spec fn lead(a: Fraction, b: Fraction) -> Int {
  a.numerator * b.denominator - b.numerator * a.denominator
}

// Whether this is the nearest multiple of 1 / scale to `exact`. A half goes away from zero, as it
// does at school.
pub spec fn Fraction.is_rounding_of(self, exact: Quotient, scale: Int) -> Bool {
  steps = @numerator * scale / @denominator
  @is_ratio(steps, scale) and is_nearest_whole(steps, exact.top * scale, exact.bottom)
}

spec fn is_nearest_whole(number: Int, top: Int, bottom: Int) -> Bool {
  excess = 2 * (number * bottom - top)
  if top >= 0 { -bottom < excess <= bottom } else { -bottom <= excess < bottom }
}

// Returns none if the result has too many digits.
pub fn Quotient.rounded(self, scale: Denominator) -> Fraction? {
  claim every value: Fraction { (result == value) == value.is_rounding_of(self, scale) }
  claim if result is some(value) {
    gap = value.numerator * @bottom - @top * value.denominator
    is_multiple = (value.numerator * scale) % value.denominator == 0
    is_multiple and 2 * scale * max(gap, -gap) <= value.denominator * @bottom
  }

  prove every value: Fraction {
    if value.is_rounding_of(self, scale) { @top.abs() / @bottom <= largest }
  } by {
    rounding_is_near(value, self, scale)
  }

  // The whole units are scaled apart from the rest, since top × scale may not fit in an i128.
  units = try Numerator.of(@top.abs() / @bottom)
  rest = i128(scale).mul_div(@top.abs() % @bottom, @bottom, :half_up) else never
  size = i128(units) * scale + rest
  steps = if @top < 0 { -size } else { size }
  prove is_nearest_whole(steps, @top * scale, @bottom)
  prove every value: Fraction {
    value.is_rounding_of(self, scale) == value.is_ratio(steps, scale)
  }

  ratio(steps, scale)
}

proof fn rounding_is_near(value: Fraction, exact: Quotient, scale: Denominator) {
  claim if value.is_rounding_of(exact, scale) { exact.top.abs() < (largest + 1) * exact.bottom }

  if not value.is_rounding_of(exact, scale) { return }
  steps = value.numerator * scale / value.denominator
  prove -largest * scale <= steps <= largest * scale
  prove exact.top.abs() * scale < (largest * scale + 1) * exact.bottom
}

// ## As text

const max_places = 17

// Returns none if no decimal of up to 18 digits is exactly this number.
pub fn Fraction.decimal(self) -> Text? {
  if @denominator == 1 { return "{@numerator}" }
  for places in 1..=max_places {
    scale = Int(10).pow(places)
    if scale % @denominator != 0 { continue }
    digits = try Numerator.of(i128(@numerator.abs()) * (scale / @denominator))
    sign = if @numerator < 0 { "-" } else { "" }
    return "{sign}{digits / scale}.{(digits % scale).zero_pad(places)}"
  }

  none
}

pub Fraction is Shown, FromText {
  // A form puts "This" before it, and a full stop after.
  misfit = "must be a number such as 1250, -0.75 or 22/7, with no commas and up to 18 digits"

  fn text(self) -> Text { @decimal() else "{@numerator}/{@denominator}" }

  fn read(text: Str) -> Fraction? {
    (above, below) = text.cut('/')
    top = try read_decimal(above.trim())
    bottom = below else return top
    Operation.divide.apply(top, try read_decimal(bottom.trim()))
  }
}

fn read_decimal(text: Str) -> Fraction? {
  // The second of these is the minus sign that a calculator app copies.
  unsigned = text.strip_prefix("-") else (text.strip_prefix("−") else text)
  (units, after_point) = unsigned.cut('.')
  decimals = after_point else ""
  if decimals.size > max_places { return none }
  digits = i128(try "{units}{decimals}".parse_digits(10))
  ratio(if unsigned.size < text.size { -digits } else { digits }, Int(10).pow(decimals.size))
}
