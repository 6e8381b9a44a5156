// Setting a draft for one of its examiner's classes, or for Everyone.
import editing { Draft }
import widgets/dialog
import ../../src/classes
import ../../src/drafts
import ../../src/exams { OwnExam }

pub view ClassChoiceDialog(exam: OwnExam, on.close) {
  live listed = Server.classes.mine()
  var draft = Draft.of(exam.class_id)

  <dialog.Dialog aria-label="Choose the class" on.close={on.close()}>
    <form
      edits={edit @draft}
      key={exam.id}
      on.submit={
        await Server.drafts.set_class(exam.id, form)
        on.close()
      }
    >
      <h2>"Who is it for?"</h2>
      if @listed is some(own) {
        <label>
          "Set for"
          <select value={edit @draft} autofocus>
            <option value="">"Everyone"</option>
            for class in own { <option value={class.id}>{class.name}</option> }
          </select>
        </label>
      }
      <p class="muted">
        "Only a class's members see its exams. Any student can sit one for Everyone."
      </p>
      <footer>
        <button type="button" on.click={on.close()}>"Cancel"</button>
        <button class="primary">"Save"</button>
      </footer>
    </form>
  </dialog.Dialog>
}
