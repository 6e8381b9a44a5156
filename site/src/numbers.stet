// How numbers are shown.
import ../../share/fraction { Fraction }
import ../../share/working { StartingNumber }

// Text that has numbers in it. A line only breaks at a space, or at the slash of a fraction that's
// too long for one.
pub view Figures(text: Str) {
  for at, word in text.split(' ').list() key at {
    if at > 0 { " " }
    if word.cut('/') is (above, some(below)) {
      <span class="fraction">"{above}/"<wbr/>{below}</span>
    } else {
      {word}
    }
  }
}

// A fraction is hard to size up, so it's followed by a decimal that's close to it.
pub view Amount(value: Fraction, unit: Str) {
  <span class="amount">
    <b><Figures text="{value}"/></b>
    if not unit.is_blank() { " {unit}" }
    if value.decimal() is none and value.as_quotient().rounded(1_000) is some(near) {
      " (about {near})"
    }
  </span>
}

pub view StartingNumbers(numbers: List<StartingNumber>) {
  <dl class="starting-numbers">
    for at, number in numbers key at {
      <div>
        <dt>{number.name}</dt>
        <dd><Amount value={number.value} unit={number.unit}/></dd>
      </div>
    }
  </dl>
}

pub fn marks_text(marks: Int) -> Text { marks.with_noun("mark", "marks") }
