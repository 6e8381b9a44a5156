// The examiners' list of accounts. For a student the query is refused, and she gets the error page.
import icons { Icon }
import extra/data_table { DataTable }
import widgets/dialog
import widgets/menus
import widgets/toasts
import ../../src/account
import ../../src/closing
import ../../src/people { Person }
import ../../src/roles { Role }
import ./layout { Field, Shell }

const columns = [
  data_table.column("name", "Name", cell_class: "wrap"),
  data_table.column("email", "Email", cell_class: "wrap"),
  data_table.column("role", "Role", filter: true),
  data_table.actions_column("Actions"),
]

view PeopleScreen() at "/people" in Shell {
  live everyone = await Server.people.list()
  live me = await Server.account.me()
  live is_admin = @me.role is :admin
  live table = data_table.table(@everyone, person => person.id, columns, default_sort: "name")

  <title>"People"</title>
  <h1>"People"</h1>
  <div class="with-aside">
    <div>
      <DataTable table={@table} label="Accounts">
        view cell(person, field) {
          match field {
            "name" => <PersonName person={person}/>
            "actions" => if person.may_change { <PersonMenu person={person} is_admin={@is_admin}/> }
            else => "{@table.cell_text(person, field)}"
          }
        }
      </DataTable>
    </div>
    <aside><InviteForm is_admin={@is_admin}/></aside>
  </div>
}

view PersonName(person: Person) {
  <span>"{person.name} "</span>
  if person.is_invited { <span class="badge">"Invited"</span> }
  if person.is_disabled { <span class="badge danger">"Disabled"</span> }
  if person.exams_to_close > 0 {
    " " <span class="badge warning">{open_exams_text(person)}</span>
  }
}

fn open_exams_text(person: Person) -> Text {
  person.exams_to_close.with_noun("open exam", "open exams")
}

view PersonMenu(person: Person, is_admin: Bool) {
  fn close_exams() {
    title = "Close {person.name}'s {open_exams_text(person)}?"
    detail = "Unfinished papers will be marked as they stand, and students will see the working. A closed exam can't be opened again."
    if await dialog.confirm(title, detail, accept: "Close exams", is_destructive: true) {
      await Server.closing.close_all_of(person.id)
    }
  }

  <menus.Menu class="ghost icon small" aria-label="Change {person.email}">
    view label() { <Icon name={icons.ellipsis}/> }
    for role in Role.all.filter(it => is_admin and it != person.role) key role {
      <menus.MenuItem on.click={await Server.people.set_role(person.id, role)}>
        "Make {role.name}"
      </menus.MenuItem>
    }
    <menus.MenuItem on.click={await Server.people.set_disabled(person.id, not person.is_disabled)}>
      if person.is_disabled { "Enable" } else { "Disable" }
    </menus.MenuItem>
    if person.exams_to_close > 0 {
      <menus.MenuItem on.click={await close_exams()}>"Close their open exams"</menus.MenuItem>
    }
    if person.is_invited {
      <menus.MenuItem on.click={await Server.people.withdraw(person.id)}>
        "Withdraw invitation"
      </menus.MenuItem>
    }
  </menus.Menu>
}

view InviteForm(is_admin: Bool) {
  <form
    class="card tinted"
    on.submit={
      await Server.people.invite(form)
      form.reset()
      toasts.show("The invitation is on its way.", kind: :success)
    }
  >
    <h2>"Invite someone"</h2>
    <Field label="Their name" name="name" required autocomplete="off"/>
    <Field label="Their email" name="email" type="email" required autocomplete="off"/>
    <label>
      "Their role"
      <select name="role">
        for role in Role.all.filter(it => is_admin or it is :student) key role {
          <option value={role}>{role.name}</option>
        }
      </select>
    </label>
    if is_admin {
      <p class="muted">"An admin can demote or disable any other admin, including you."</p>
    }
    <button class="primary">"Invite"</button>
  </form>
}
