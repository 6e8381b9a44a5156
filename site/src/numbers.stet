// How numbers are shown.
import ../../share/fraction { Fraction }
import ../../share/working { StartingNumber }

// A fraction is hard to size up, so it's followed by a decimal that's close to it.
pub view Amount(value: Fraction, unit: Str) {
  <span class="amount">
    <b>"{value}"</b>
    if not unit.is_blank() { " {unit}" }
    if value.decimal() is none and value.as_quotient().rounded(1_000) is some(near) {
      " (about {near})"
    }
  </span>
}

pub view StartingNumbers(numbers: List<StartingNumber>) {
  <dl class="starting-numbers">
    for at, number in numbers key at {
      <div>
        <dt>{number.name}</dt>
        <dd><Amount value={number.value} unit={number.unit}/></dd>
      </div>
    }
  </dl>
}

pub fn marks_text(marks: Int) -> Text { marks.with_noun("mark", "marks") }
