// The buttons with which an examiner runs an exam.
import calls
import icons { Icon }
import router
import widgets/dialog
import widgets/menus
import widgets/toasts
import ../../src/closing
import ../../src/drafts
import ../../src/exams { OwnExam }
import ./class_choice { ClassChoiceDialog }
import ./closing_time { ClosingTimeDialog }
import ./editor_screens { editor_address, has_unsaved_changes, unsaved_warning }

pub view ExamActions(exam: OwnExam) {
  live decision = calls.deciding_on(exam.question)
  var is_setting_time = false
  var is_choosing_class = false

  fn open() {
    named_id = copy exam.class_id  // The class may be changed elsewhere while they're being asked.
    title = "Open this exam for {exam.class_name else "Everyone"}?"
    who = if named_id is none { "Any student" } else { "Only its members" }
    var detail = "{who} will be able to start it, and you won't be able to change the question or who it's for."
    if has_unsaved_changes(exam.id) { detail = "{unsaved_warning} {detail}" }
    if await dialog.confirm(title, detail, accept: "Open it") {
      await Server.exams.open(exam.id, @decision.seen, class_id: named_id)
    }
  }

  fn close() {
    detail = "Unfinished papers will be marked as they stand, and students will see the working. It can't be opened again."
    if await dialog.confirm("Close this exam?", detail, accept: "Close it", is_destructive: true) {
      await Server.closing.close_now(exam.id)
    }
  }

  fn make_copy() {
    id = await Server.drafts.make_copy(exam.id)
    toasts.show("You're now editing a copy.")
    router.push(editor_address(id))
  }

  fn delete() {
    if await dialog.confirm("Delete this draft?", accept: "Delete it", is_destructive: true) {
      await Server.drafts.delete(exam.id, @decision.seen)
      router.push("/")
    }
  }

  <div class="row">
    if exam.stage is not :closed {
      <button class="ghost" on.click={@is_setting_time = true}>
        <Icon name={icons.clock}/>"Closing time"
      </button>
    }
    match exam.stage {
      :draft => {
        <button class="ghost" on.click={@is_choosing_class = true}>
          <Icon name={icons.graduation_cap}/>"Choose class"
        </button>
        <a class="button" href={editor_address(exam.id)}><Icon name={icons.pencil}/>"Edit"</a>
        <button class="primary" on.click={await open()}>"Open to students"</button>
      }
      :open => <button on.click={await close()}><Icon name={icons.lock}/>"Close exam"</button>
      :closed => {}
    }
    <menus.Menu class="ghost icon" aria-label="More">
      view label() { <Icon name={icons.ellipsis}/> }
      <menus.MenuItem on.click={await make_copy()}>"Make a copy"</menus.MenuItem>
      if exam.stage is :draft {
        <menus.MenuItem on.click={await delete()}>"Delete draft"</menus.MenuItem>
      }
    </menus.Menu>
  </div>
  if @is_choosing_class {
    <ClassChoiceDialog exam={exam} on.close={@is_choosing_class = false}/>
  }
  if @is_setting_time {
    <ClosingTimeDialog exam={exam} on.close={@is_setting_time = false}/>
  }
}
