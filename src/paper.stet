// One student's paper, as it's saved.
import ../share/fraction { Fraction }

// What she wrote for a part, or the true value if she gave up its marks to see that.
pub data Entry { value: Fraction, is_revealed: Bool }

pub data Paper {
  student_email: Text,          // Students choose their own names, so two may have the same one.
  numbers: List<Fraction>,      // one for each of the question's starting numbers
  true_values: List<Fraction>,  // one for each part
  entries: List<Entry> = [],    // one for each part that she has done, in order
  is_handed_in: Bool = false,
  started_at: Moment,
} where entries.size <= true_values.size

// The values that she had to go on with when she reached a part.
pub fn Paper.own_values_before(self, position: Size) -> List<Fraction> {
  require position <= @entries.size
  claim result.size == position and every at in 0..position { result[at] == @entries[at].value }

  @entries[..position].map(entry => entry.value)
}
