// An exam's results, for a mark book.
import csv
import ../../share/question { letter, Question }
import ../../src/results { PaperResult }
import ./verdicts { attendance_label, label_of }

pub fn results_csv(question: Question, results: [PaperResult]) -> Text {
  part_count = question.parts.size
  var sheet = csv.Writer.for_people(',', [:words, :words])
  headings: List<Text> = ["Student", "Email", "Score", "Out of"]
  sheet.write_row(headings + List.filled_by(part_count, at => "Part {letter(at)}"))
  for row in results {
    var cells: List<Text> = [
      row.student,
      row.email,
      if row.attendance is :started { row.score.map(it => "{it}") else "" } else { attendance_label(row.attendance) },
      "{question.total_marks()}",
    ]
    for at in 0..part_count {
      cells.push(if row.verdicts.get(at) is some(verdict) { label_of(verdict) } else { "" })
    }

    sheet.write_row(cells)
  }

  // Without this mark, Excel garbles accented names.
  "\u{feff}{sheet.take_text()}"
}
