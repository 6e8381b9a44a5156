// A class's mark book: its members down the side, and its closed exams along the top.
import browser
import icons { Icon }
import extra/data_table { Column, DataTable }
import ../../src/mark_book { BookExam, MarkBook }
import ./results_table { StudentName }
import ./spreadsheet { cell_text, exam_heading, mark_book_csv }

// An exam's column is named by the exam's id.
fn columns_for(exams: [BookExam]) -> List<Column> {
  var columns: List<Column> = [
    data_table.column("student", "Student"),
    data_table.column("email", "Email", cell_class: "wide-only"),
  ]

  for exam in exams {
    columns.push(data_table.column(exam.id, exam_heading(exam), numeric: true, has_data: false))
  }

  columns.push(data_table.column("total", "Total"))
  columns
}

pub view MarkBookPanel(id: Str, name: Str) {
  live book = Server.mark_book.get(id)

  if @book is some(loaded) { <MarkBookTable name={name} book={loaded}/> }
}

view MarkBookTable(name: Str, book: MarkBook) {
  live columns = columns_for(book.exams)
  live table = data_table.table(copy book.rows, row => row.email, @columns, default_sort: "student")

  fn download() {
    sheet = mark_book_csv(book.exams, @table.matching_rows())
    Files.download(File([sheet], "{name} mark book.csv"))
  }

  <DataTable
    table={@table}
    class="mark-book"
    label="Mark book"
    empty="Nobody is in this class yet."
  >
    view buttons() {
      <button disabled={book.rows.is_empty()} on.click={download()}>
        <Icon name={icons.download}/>"Download CSV"
      </button>
    }
    view cell(row, field) {
      match field {
        "student" => <StudentName name={row.student} email={row.email}/>
        "email" => "{row.email}"
        "total" => if row.total is some(total) and row.out_of is some(out_of) {
          <b>"{total} out of {out_of}"</b>
        }
        else => if book.exams.find_where(exam => exam.id == field) is some(at)
            and row.cells.get(at) is some(shown) {
          <span class.muted={shown is :absent}>{cell_text(shown)}</span>
        }
      }
    }
  </DataTable>
  <p class="muted">
    "Each exam gets a column when it closes. A student's total leaves out the exams that they didn't sit."
  </p>
}
