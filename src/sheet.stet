// A paper with no marks, as its student sees it while she works.
import ../share/fraction { Fraction }
import ../share/question { Marks, Part, Question, Rounding }
import ../share/working { StartingNumber }
import ./paper { Entry }

pub data Sheet { setting: Text, numbers: List<StartingNumber>, parts: List<SheetPart> }

pub type Progress = answered(Fraction) | revealed(Fraction) | next | later

pub data SheetPart {
  prompt: Text,
  unit: Text,
  marks: Marks,
  rounding: Rounding,
  formula: Text?,
  progress: Progress,
}

// Whether this has her own numbers, what she has written or revealed, and no hidden formula.
pub spec fn Sheet.shows(self, question: Question, numbers: [Fraction], entries: [Entry]) -> Bool {
  @numbers.size == question.givens.size
    and (every at, number in @numbers { numbers.get(at) == number.value })
    and @parts.size == question.parts.size
    and (every at, part in @parts { part.marks == question.parts[at].marks })
    and (every part in @parts { (part.formula is not none) == question.shows_formulas })
    and every at, part in @parts {
      match part.progress {
        :answered(value) => entries.get(at) == Entry { value, is_revealed: false }
        :revealed(value) => entries.get(at) == Entry { value, is_revealed: true }
        :next => at == entries.size
        :later => at > entries.size
      }
    }
}

// This isn't given the paper's true values, so it has none to let slip.
pub fn Sheet.new(question: Question, numbers: [Fraction], entries: [Entry]) -> Sheet {
  claim result.shows(question, numbers, entries)

  Sheet {
    setting: question.setting,
    numbers: working.starting_numbers(question, numbers),
    parts: List.filled_by(question.parts.size, at => {
      sheet_part(question, question.parts[at], progress_at(entries, at))
    }),
  }
}

fn sheet_part(question: Question, part: Part, progress: Progress) -> SheetPart {
  Part { prompt, unit, marks, rounding, .. } = part
  formula: Text? = if question.shows_formulas { working.formula(question, part) } else { none }
  SheetPart { prompt, unit, marks, rounding, formula, progress }
}

fn progress_at(entries: [Entry], at: Size) -> Progress {
  entry = entries.get(at) else return if at == entries.size { :next } else { :later }
  if entry.is_revealed { :revealed(entry.value) } else { :answered(entry.value) }
}
