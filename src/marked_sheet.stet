// A finished paper, as its student sees it until the exam closes. Others may still be working, so
// this is just the sheet that she already had, and its marks. No part can have been credited yet.
import ../share/question { Question }
import ./marking { Verdict }
import ./paper { Paper }
import ./sheet { Sheet }

pub data MarkedSheet { sheet: Sheet, marks: List<SheetPartMarks>, score: Int, out_of: Int }

pub data SheetPartMarks { verdict: Verdict, earned: Int }

pub spec fn MarkedSheet.is_marking_of(self, question: Question, paper: Paper) -> Bool {
  @sheet.shows(question, paper.numbers, paper.entries)
    and @score == marking.score(question, paper, [])
    and @out_of == question.total_marks()
    and @marks.size == question.parts.size
    and every at, part in @marks {
      marking.is_deserved(question, paper, at, part.verdict)
        and part.earned == marking.earned(question, paper, [], at)
    }
}

// This isn't given the question or the paper, so it has no formula or true value to let slip.
pub fn MarkedSheet.new(take sheet: Sheet, verdicts: [Verdict]) -> MarkedSheet {
  require verdicts.size == sheet.parts.size

  marks = List.filled_by(verdicts.size, at => SheetPartMarks {
    verdict: verdicts[at],
    earned: verdicts[at].share_of(sheet.parts[at].marks),
  })

  score = marks.sum(part => part.earned)
  out_of = sheet.parts.sum(part => part.marks)
  MarkedSheet { sheet, marks, score, out_of }
}
