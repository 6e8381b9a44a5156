// An examiner's classes. For a student the query is refused, and she gets the error page.
import router
import extra/data_table { DataTable }
import ../../src/classes
import ./layout { Field, Shell }

const columns = [
  data_table.column("name", "Class", cell_class: "wrap"),
  data_table.column("size", "Members"),
]

view AllClassesScreen() at "/classes" in Shell {
  live listed = await Server.classes.mine()
  live table = data_table.table(@listed, class => class.id, columns, default_sort: "name")

  <title>"Classes"</title>
  <h1>"Classes"</h1>
  <div class="with-aside">
    <div>
      <DataTable table={@table} label="Your classes" empty="You have no classes yet.">
        view cell(class, field) {
          match field {
            "name" => <a class="row-link" href="/classes/{class.id}">{class.name}</a>
            else => "{@table.cell_text(class, field)}"
          }
        }
      </DataTable>
    </div>
    <aside><NewClassForm/></aside>
  </div>
}

view NewClassForm() {
  <form
    class="card tinted"
    on.submit={
      id = await Server.classes.create(form)
      router.push("/classes/{id}")
    }
  >
    <h2>"New class"</h2>
    <Field label="Its name" name="name" required autocomplete="off"/>
    <button class="primary">"Create class"</button>
  </form>
}
