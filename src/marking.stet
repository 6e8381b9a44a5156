// Marks a paper. Marks are never saved, so they can't come to disagree with the answers.
// `credited` has the positions of the parts that the examiner has credited.
import ../share/question { Question }
import ./paper { Paper }

pub type Verdict = right | followed | wrong | revealed | unanswered

pub fn Verdict.share_of(self, marks: Int) -> Int {
  if self is :right | :followed { marks } else { 0 }
}

// A right answer has its marks already, and a revealed part never earns any.
pub fn Verdict.gains_from_credit(self) -> Bool { self is :wrong | :unanswered }

pub fn verdict(question: Question, paper: Paper, at: Size) -> Verdict {
  require at < question.parts.size
  claim is_deserved(question, paper, at, result)

  entry = paper.entries.get(at) else return :unanswered
  if entry.is_revealed { return :revealed }
  if entry.value.equals(paper.true_values[at]) { return :right }

  follow_through = question.work_out(question.parts[at], paper.numbers, paper.own_values_before(at))
  if follow_through is some(value) and entry.value.equals(value) { :followed } else { :wrong }
}

pub fn earned(question: Question, paper: Paper, credited: [Int], at: Size) -> Int {
  require at < question.parts.size
  spec earns =
    is_true(paper, at) or follows(question, paper, at) or is_credited(paper, credited, at)
  claim result == if earns { question.parts[at].marks } else { 0 }
  claim if paper.entries.get(at)?.is_revealed == true { result == 0 }
  claim 0 <= result <= question.parts[at].marks

  (given, marks) = (verdict(question, paper, at), question.parts[at].marks)
  if credited.has(at) and given.gains_from_credit() { marks } else { given.share_of(marks) }
}

pub fn verdicts(question: Question, paper: Paper) -> List<Verdict> {
  claim never panics except ["deep recursion"]
  claim result.size == question.parts.size
  claim every at, given in result { is_deserved(question, paper, at, given) }

  List.filled_by(question.parts.size, at => verdict(question, paper, at))
}

pub fn score(question: Question, paper: Paper, credited: [Int]) -> Int {
  claim result
    == range_list(0, question.parts.size).sum(at => earned(question, paper, credited, at))
  claim never panics except ["deep recursion"]
  claim 0 <= result <= question.total_marks()

  // One slip costs marks only once. Whatever she did at one part, if every other answer is true or
  // follows from hers, she loses no more than that part's marks.
  claim every slip, part in question.parts {
    if is_sound_apart_from(question, paper, slip) { result >= question.total_marks() - part.marks }
  }

  var total = 0
  for at in 0..question.parts.size {
    spec lost = question.parts[..at].sum(part => part.marks) - total

    invariant every slip, part in question.parts {
      if is_sound_apart_from(question, paper, slip) {
        lost <= if slip < at { part.marks } else { 0 }
      }
    }

    total += earned(question, paper, credited, at)
  }

  total
}

// Nobody is credited with following a slip that she didn't make.
pub proof fn following_takes_a_slip(question: Question, paper: Paper, at: Size) {
  require question.is_solution(paper.numbers, paper.true_values) and at < paper.entries.size
  claim if paper.own_values_before(at) == paper.true_values[..at] {
    verdict(question, paper, at) is not :followed
  }
}

// A credit never lowers a score. And it's only which parts are credited now that counts, so undoing
// credits gives back the score that she had without them.
pub proof fn credits_only_add(question: Question, paper: Paper, fewer: [Int], more: [Int]) {
  require every at in fewer { more.has(at) }
  claim score(question, paper, fewer) <= score(question, paper, more)
  claim if more.all(at => fewer.has(at)) {
    score(question, paper, fewer) == score(question, paper, more)
  }
}

// For privacy.stet: her score tells her no more than her verdicts do.
pub proof fn verdicts_decide_score(
  question: Question,
  paper: Paper,
  other: Question,
  twin: Paper,
  credited: [Int],
) {
  require verdicts(question, paper) == verdicts(other, twin)
  require question.parts.map(part => part.marks) == other.parts.map(part => part.marks)
  claim score(question, paper, credited) == score(other, twin, credited)
}

// ## The brief's rule, for the claims above

spec fn is_true(paper: Paper, at: Int) -> Bool {
  paper.entries.get(at) is some(entry)
    and not entry.is_revealed
    and entry.value == paper.true_values[at]
}

spec fn follows(question: Question, paper: Paper, at: Int) -> Bool {
  paper.entries.get(at) is some(entry)
    and not entry.is_revealed
    and question.parts.get(at) is some(part)
    and question.gives(part, paper.numbers, paper.own_values_before(at), entry.value)
}

spec fn is_credited(paper: Paper, credited: [Int], at: Int) -> Bool {
  credited.has(at) and paper.entries.get(at)?.is_revealed != true
}

// Just one verdict fits each part.
pub spec fn is_deserved(question: Question, paper: Paper, at: Size, given: Verdict) -> Bool {
  is_answered = paper.entries.get(at)?.is_revealed == false
  match given {
    :right => is_true(paper, at)
    :followed => follows(question, paper, at) and not is_true(paper, at)
    :wrong => is_answered and not is_true(paper, at) and not follows(question, paper, at)
    :revealed => paper.entries.get(at)?.is_revealed == true
    :unanswered => at >= paper.entries.size
  }
}

spec fn is_sound_apart_from(question: Question, paper: Paper, slip: Int) -> Bool {
  every at in 0..question.parts.size {
    at == slip or is_true(paper, at) or follows(question, paper, at)
  }
}
