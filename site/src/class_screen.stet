// One class, as its examiner sees it.
import calls
import editing { Draft }
import icons { Icon }
import router
import widgets/dialog
import ../../src/classes { ListedClass }
import ./layout { Shell }
import ./member_list { MemberList }

view ClassScreen(id: Text) at "/classes/{id}" in Shell {
  live class = await Server.classes.get(id)
  live members = await Server.classes.members(id)

  <title>{@class.name}</title>
  <header>
    <hgroup>
      <h1>{@class.name}</h1>
      <p>{@class.size.with_noun("member", "members")}</p>
    </hgroup>
    <ClassActions shown={@class}/>
  </header>
  <MemberList id={id} members={@members}/>
}

view ClassActions(shown: ListedClass) {
  live decision = calls.deciding_on(shown)
  var is_renaming = false

  fn delete() {
    if await dialog.confirm("Delete {shown.name}?", accept: "Delete it", is_destructive: true) {
      await Server.classes.delete(@decision.seen)
      router.push("/classes")
    }
  }

  <div class="row">
    <button class="ghost" on.click={@is_renaming = true}>
      <Icon name={icons.pencil}/>"Rename"
    </button>
    <button class="ghost" on.click={await delete()}>
      <Icon name={icons.trash}/>"Delete class"
    </button>
  </div>
  if @is_renaming {
    <RenameDialog shown={shown} on.close={@is_renaming = false}/>
  }
}

view RenameDialog(shown: ListedClass, on.close) {
  var draft = Draft.of(shown.name)

  <dialog.Dialog aria-label="Rename the class" on.close={on.close()}>
    <form
      edits={edit @draft}
      key={shown.id}
      on.submit={
        await Server.classes.rename(shown.id, form)
        on.close()
      }
    >
      <h2>"Rename the class"</h2>
      <label>"Its name" <input value={edit @draft} required autocomplete="off"/></label>
      <footer>
        <button type="button" on.click={on.close()}>"Cancel"</button>
        <button class="primary">"Save"</button>
      </footer>
    </form>
  </dialog.Dialog>
}
