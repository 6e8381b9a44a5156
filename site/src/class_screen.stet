// One class, as its examiner sees it.
import calls
import editing { Draft }
import icons { Icon }
import router
import widgets/dialog
import widgets/tabs
import ../../src/classes { ListedClass }
import ./form_dialog { FormDialog }
import ./layout { Shell }
import ./mark_book_table { MarkBookPanel }
import ./member_list { MemberList }

table Section | title: Str {
  members     | "Members"
  mark_book   | "Mark book"
}

view ClassScreen(id: Text, edit section: Section = :members) at "/classes/{id}" in Shell {
  live class = await Server.classes.get(id)
  live members = await Server.classes.members(id)

  <title>{@class.name}</title>
  <header>
    <hgroup>
      <h1>{@class.name}</h1>
      <p>{@class.size.with_noun("member", "members")}</p>
    </hgroup>
    <ClassActions shown={@class}/>
  </header>
  <tabs.Tabs
    id="sections"
    aria-label="Sections"
    items={Section.all}
    selected={@section}
    on.select={@section = value}
  >
    view label(tab) { {tab.title} }
  </tabs.Tabs>
  <tabs.Panel id="sections" class="stack">
    match @section {
      :members => <MemberList id={id} members={@members}/>
      :mark_book => <MarkBookPanel id={id} name={@class.name}/>
    }
  </tabs.Panel>
}

view ClassActions(shown: ListedClass) {
  live decision = calls.deciding_on(shown)
  var is_renaming = false

  fn delete() {
    detail = "Its list of members and its mark book will go. Its closed exams keep their results."
    if await dialog.confirm(
      "Delete {shown.name}?",
      detail,
      accept: "Delete it",
      is_destructive: true,
    ) {
      await Server.classes.delete(@decision.seen)
      router.push("/classes")
    }
  }

  <div class="row">
    <button class="ghost" on.click={@is_renaming = true}>
      <Icon name={icons.pencil}/>"Rename"
    </button>
    <button class="ghost" on.click={await delete()}>
      <Icon name={icons.trash}/>"Delete class"
    </button>
  </div>
  if @is_renaming {
    <RenameDialog shown={shown} on.close={@is_renaming = false}/>
  }
}

view RenameDialog(shown: ListedClass, on.close) {
  var draft = Draft.of(shown.name)

  <FormDialog
    label="Rename the class"
    heading="Rename the class"
    edits={edit @draft}
    key={shown.id}
    on.submit={
      await Server.classes.rename(shown.id, form)
      on.close()
    }
    on.close={on.close()}
  >
    <label>"Its name" <input value={edit @draft} required autocomplete="off"/></label>
  </FormDialog>
}
