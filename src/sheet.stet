// An unfinished paper, as its student sees it.
import ../share/fraction { Fraction }
import ../share/question { Part, Question, Rounding }
import ../share/working { StartingNumber }
import ./paper { Entry }

pub data Sheet { setting: Text, numbers: List<StartingNumber>, parts: List<SheetPart> }

pub type Progress = answered(Fraction) | revealed(Fraction) | next | later

pub data SheetPart {
  prompt: Text,
  unit: Text,
  marks: Int,
  rounding: Rounding,
  formula: Text?,
  progress: Progress,
}

// This isn't given the paper's true values, so it has none to let slip.
pub fn Sheet.new(question: Question, numbers: [Fraction], entries: [Entry]) -> Sheet {
  Sheet {
    setting: question.setting,
    numbers: working.starting_numbers(question, numbers),
    parts: List.filled_by(question.parts.size, at => {
      sheet_part(question, question.parts[at], progress_at(entries, at))
    }),
  }
}

fn sheet_part(question: Question, part: Part, progress: Progress) -> SheetPart {
  Part { prompt, unit, marks, rounding, .. } = part
  formula: Text? = if question.shows_formulas { working.formula(question, part) } else { none }
  SheetPart { prompt, unit, marks, rounding, formula, progress }
}

fn progress_at(entries: [Entry], at: Size) -> Progress {
  entry = entries.get(at) else return if at == entries.size { :next } else { :later }
  if entry.is_revealed { :revealed(entry.value) } else { :answered(entry.value) }
}
