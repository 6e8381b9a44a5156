// An exam's results and a class's mark book, as files for a spreadsheet.
import csv
import ../../share/question { letter, Question }
import ../../src/mark_book { BookExam, BookRow, Cell }
import ../../src/results { PaperResult }
import ./verdicts { attendance_label, label_of }

pub fn results_csv(question: Question, credited: [Int], results: [PaperResult]) -> Text {
  part_count = question.parts.size
  var sheet = csv.Writer.for_people(',', [:words, :words])
  headings: List<Text> = ["Student", "Email", "Score", "Out of"]
  sheet.write_row(headings + List.filled_by(part_count, at => part_heading(at, credited.has(at))))
  for row in results {
    var cells: List<Text> = [
      row.student,
      row.email,
      if row.attendance is :started {
        row.score.map(it => "{it}") else ""
      } else {
        attendance_label(row.attendance)
      },
      "{question.total_marks()}",
    ]
    for at in 0..part_count {
      cells.push(if row.verdicts.get(at) is some(verdict) { label_of(verdict) } else { "" })
    }

    sheet.write_row(cells)
  }

  file_text(sheet)
}

fn part_heading(position: Int, is_credited: Bool) -> Text {
  "Part {letter(position)}{if is_credited { " (credited)" } else { "" }}"
}

pub fn mark_book_csv(exams: [BookExam], rows: [BookRow]) -> Text {
  var sheet = csv.Writer.for_people(',', [:words, :words])
  sheet.write_row(["Student", "Email"] + exams.map(exam_heading) + ["Total", "Out of"])
  for row in rows {
    totals = [row.total, row.out_of].map(number => number.map(it => "{it}") else "")
    sheet.write_row([row.student, row.email] + row.cells.map(cell_text) + totals)
  }

  file_text(sheet)
}

pub fn exam_heading(exam: BookExam) -> Text { "{exam.title} (out of {exam.marks})" }

pub fn cell_text(cell: Cell) -> Text {
  match cell {
    :scored(score) => "{score}"
    :absent => attendance_label(:absent)
    :blank => ""
  }
}

// Without this mark, Excel garbles accented names.
fn file_text(take sheet: csv.Writer) -> Text { "\u{feff}{sheet.take_text()}" }
