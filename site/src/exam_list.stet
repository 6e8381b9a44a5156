// An examiner's first screen.
import icons { Icon }
import extra/data_table { DataTable }
import ../../src/exams { Stage }

const columns = [
  data_table.column("title", "Exam", cell_class: "wrap"),
  data_table.column("class_name", "Class", cell_class: "wrap"),
  data_table.column("stage", "Stage", filter: true),
  data_table.column("parts", "Parts"),
  data_table.column("marks", "Marks"),
  data_table.column("papers", "Papers"),
]

pub view ExamList() {
  live listed = Server.exams.mine()
  live table = data_table.table(@listed, exam => exam.id, columns)

  <header>
    <h1>"Your exams"</h1>
    <a class="button primary" href="/new"><Icon name={icons.plus}/>"New exam"</a>
  </header>
  if @listed is some([]) {
    <p class="empty">
      "You haven't written an exam yet. There's an example to start from under New exam."
    </p>
  } else {
    <DataTable table={@table} label="Your exams">
      view cell(exam, field) {
        match field {
          "title" => <a class="row-link" href="/exams/{exam.id}">{exam.title}</a>
          "class_name" if exam.class_name is none => <span class="muted">"Everyone"</span>
          "stage" => <StageBadge stage={exam.stage}/>
          else => "{@table.cell_text(exam, field)}"
        }
      }
    </DataTable>
  }
}

pub view StageBadge(stage: Stage) {
  match stage {
    :draft => <span class="badge warning">"Draft"</span>
    :open => <span class="badge success">"Open"</span>
    :closed => <span class="badge">"Closed"</span>
  }
}
