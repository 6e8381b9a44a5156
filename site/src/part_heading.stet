// The top of a part, in any list of parts.
import ../../share/question { letter }
import ./numbers { marks_text }

// These are the first three cells of a `.parts > li`. It takes plain values and not a Part, since
// a student's sheet has none. `earned` is for a part that has been marked.
pub view PartHeading(position: Int, prompt: Str, marks: Int, earned: Int? = none) {
  <span class="letter">{letter(position)}</span>
  <h3>{prompt}</h3>
  <span class="marks">
    if earned is some(given) { "{given} / {marks}" } else { {marks_text(marks)} }
  </span>
}
