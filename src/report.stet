// A finished paper with its marks and its working. Its examiner sees this at once, and its student
// when the exam has closed.
import ../share/fraction { Fraction }
import ../share/question { Part, Question }
import ../share/working { StartingNumber }
import ./marked_sheet { MarkedSheet }
import ./marking { Verdict }
import ./paper { Paper }
import ./sheet { Sheet }

pub data Report {
  setting: Text,
  numbers: List<StartingNumber>,
  parts: List<ReportPart>,
  score: Int,
  out_of: Int,
}

pub data ReportPart {
  prompt: Text,
  unit: Text,
  formula: Text,
  builds_on: List<Int>,  // the positions of the earlier parts that it uses
  verdict: Verdict,
  earned: Int,
  is_raised: Bool,  // whether it only has its marks because the examiner credited it
  marks: Int,
  answer: Fraction?,
  true_working: Text,
  own_working: Text?,  // This is only there if her earlier answers make it a different sum.
}

// What the claims on the queries say of each report that they send.
pub spec fn Report.is_marking_of(self, question: Question, paper: Paper, credited: [Int]) -> Bool {
  @score == marking.score(question, paper, credited)
    and @out_of == question.total_marks()
    and @parts.size == question.parts.size
    and every at, part in @parts { part.is_marking_of(question, paper, credited, at) }
}

spec fn ReportPart.is_marking_of(
  self,
  question: Question,
  paper: Paper,
  credited: [Int],
  at: Size,
) -> Bool {
  require at < question.parts.size

  entry = paper.entries.get(at)
  marking.is_deserved(question, paper, at, @verdict)
    and @marks == question.parts[at].marks
    and @is_raised == (credited.has(at) and @verdict is :wrong | :unanswered)
    and @earned == (if @is_raised or @verdict is :right | :followed { @marks } else { 0 })
    and @answer == (if entry?.is_revealed == false { entry?.value } else { none })
    and every earlier: Size {
      @builds_on.has(earlier) == is_used_by(question, question.parts[at], earlier)
    }
}

spec fn is_used_by(question: Question, part: Part, at: Size) -> Bool {
  question.source_of(part.left) == :part(at) or question.source_of(part.right) == :part(at)
}

pub fn Report.new(question: Question, paper: Paper, credited: [Int]) -> Report {
  claim result.is_marking_of(question, paper, credited)
  claim result.score == result.parts.sum(part => part.earned)

  Report {
    setting: question.setting,
    numbers: working.starting_numbers(question, paper.numbers),
    parts: List.filled_by(question.parts.size, at => report_part(question, paper, credited, at)),
    score: marking.score(question, paper, credited),
    out_of: question.total_marks(),
  }
}

// Nothing calls this. It proves that no answers can stop a paper that was dealt from being shown.
pub fn can_always_report(question: Question, paper: Paper, credited: [Int]) -> Bool {
  require paper.numbers.size == question.givens.size
  require question.is_solution(paper.numbers, paper.true_values)
  claim never panics except ["deep recursion"]
  claim result

  shown = Sheet(question, paper.numbers, paper.entries)
  marked = MarkedSheet(shown, marking.verdicts(question, paper))
  Report(question, paper, credited).parts.size == question.parts.size
    and marked.marks.size == question.parts.size
}

fn report_part(question: Question, paper: Paper, credited: [Int], at: Size) -> ReportPart {
  require at < question.parts.size
  claim result.is_marking_of(question, paper, credited, at)

  part = question.parts[at]
  verdict = marking.verdict(question, paper, at)
  var marked = ReportPart {
    prompt: part.prompt,
    unit: part.unit,
    formula: working.formula(question, part),
    builds_on: parts_used_by(question, part),
    verdict,
    earned: marking.earned(question, paper, credited, at),
    is_raised: credited.has(at) and verdict.gains_from_credit(),
    marks: part.marks,
    answer: none,
    true_working: working.equation(question, part, paper.numbers, paper.true_values),
    own_working: none,
  }

  if paper.entries.get(at) is some(entry) and not entry.is_revealed {
    marked.answer = entry.value
    own_working = working.equation(question, part, paper.numbers, paper.own_values_before(at))
    if own_working != marked.true_working { marked.own_working = own_working }
  }

  marked
}

fn parts_used_by(question: Question, part: Part) -> List<Int> {
  claim every at: Size { result.has(at) == is_used_by(question, part, at) }

  // These are the sources that marking uses, even in an older exam that repeats an id.
  sources = [question.source_of(part.left), question.source_of(part.right)]
  var used = List<Int>()
  for at in 0..question.parts.size {
    if sources.has(:part(at)) { used.push(at) }
  }

  used
}
