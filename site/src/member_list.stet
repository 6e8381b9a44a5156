// Who is in a class, and the form that adds to it.
import extra/data_table { DataTable }
import ../../src/classes { Member }

const columns = [
  data_table.column("email", "Email", cell_class: "wrap"),
  data_table.column("name", "Name", cell_class: "wrap"),
  data_table.actions_column("Actions", width: 104),
]

pub view MemberList(id: Str, members: List<Member>) {
  live table =
    data_table.table(copy members, member => member.email, columns, default_sort: "email")

  <div class="with-aside">
    <div>
      <DataTable table={@table} label="Members" empty="Nobody is in this class yet.">
        view cell(member, field) {
          match field {
            "name" if member.name is none => <span class="badge">"No account yet"</span>
            "actions" => <button
              class="ghost small"
              aria-label="Remove {member.email}"
              on.click={await Server.classes.remove_member(id, member.email)}
            >
              "Remove"
            </button>
            else => "{@table.cell_text(member, field)}"
          }
        }
      </DataTable>
    </div>
    <aside><PasteForm id={id}/></aside>
  </div>
}

view PasteForm(id: Str) {
  <form
    class="card tinted paste-form"
    on.submit={
      await Server.classes.add_members(id, form)
      form.reset()
    }
  >
    <h2>"Add members"</h2>
    <label>
      "Email addresses"
      <textarea name="pasted" rows="6" required spellcheck="false"></textarea>
    </label>
    <p class="muted">
      "Separate them with new lines, commas or semicolons. They needn't have accounts yet."
    </p>
    <button class="primary">"Add to class"</button>
  </form>
}
