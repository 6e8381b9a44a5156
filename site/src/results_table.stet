// Everyone's results for one exam, which the examiner can watch come in.
import browser
import icons { Icon }
import extra/data_table { DataTable }
import widgets/relative_time { RelativeTime }
import ../../share/question { letter }
import ../../src/exams { OwnExam }
import ../../src/marking { Verdict }
import ../../src/results { PaperResult }
import ./spreadsheet { results_csv }
import ./verdicts { attendance_label, label_of, VerdictIcon, VerdictKey }

const columns = [
  data_table.column("student", "Student"),
  data_table.column("email", "Email", cell_class: "wide-only"),
  data_table.column("parts", "Parts", cell_class: "wrap", has_data: false),
  data_table.column("started_at", "Started", searchable: false),
  data_table.column("score", "Score"),
]

pub view ResultsTable(exam: OwnExam, results: List<PaperResult>) {
  live table = data_table.table(copy results, row => row.email, columns, default_sort: "student")

  fn download() {
    sheet = results_csv(exam.question, exam.credited, @table.matching_rows())
    Files.download(File([sheet], "{exam.question.title}.csv"))
  }

  <DataTable table={@table} label="Papers" empty="Nobody has started this exam.">
    view buttons() {
      <button disabled={results.is_empty()} on.click={download()}>
        <Icon name={icons.download}/>"Download CSV"
      </button>
    }
    view cell(row, field) {
      match field {
        "student" if row.score is not none and row.student_id is some(student_id) => <a
          class="row-link"
          href="/exams/{exam.id}/papers/{student_id}"
        >
          {row.student}
        </a>
        "student" => <StudentName name={row.student} email={row.email}/>
        "parts" if row.attendance is not :started => <span class="badge warning">
          {attendance_label(row.attendance)}
        </span>
        "parts" if row.score is none => <span class="muted">
          "{row.parts_done} of {exam.question.parts.size} done"
        </span>
        "parts" => <VerdictStrip verdicts={row.verdicts}/>
        "started_at" => if row.started_at is some(moment) {
          <RelativeTime at={moment} is_past={true}/>
        }
        "score" => if row.score is some(score) { <b>"{score} / {exam.question.total_marks()}"</b> }
        else => "{@table.cell_text(row, field)}"
      }
    }
  </DataTable>
  <VerdictKey/>
}

// A phone leaves out the column of addresses, so someone with no name is known by hers.
pub view StudentName(name: Str, email: Str) {
  if name.is_empty() {
    <span class="muted wide-only">"No account yet"</span>
    <span class="narrow-only">{email}</span>
  } else {
    {name}
  }
}

view VerdictStrip(verdicts: List<Verdict>) {
  <span class="strip">
    for at, verdict in verdicts key at {
      <span class="is-{verdict.name}" role="img" aria-label="({letter(at)}) {label_of(verdict)}">
        <i>{letter(at)}</i><VerdictIcon verdict={verdict}/>
      </span>
    }
  </span>
}
