// Setting a draft for one of its examiner's classes, or for Everyone.
import editing { Draft }
import ../../src/classes
import ../../src/drafts
import ../../src/exams { OwnExam }
import ./form_dialog { FormDialog }

pub view ClassChoiceDialog(exam: OwnExam, on.close) {
  live listed = Server.classes.mine()
  var draft = Draft.of(exam.class_id)

  <FormDialog
    label="Choose the class"
    heading="Who is it for?"
    edits={edit @draft}
    key={exam.id}
    on.submit={
      await Server.drafts.set_class(exam.id, form)
      on.close()
    }
    on.close={on.close()}
  >
    if @listed is some(own) {
      <label>
        "Set for"
        <select value={edit @draft} autofocus>
          <option value="">"Everyone"</option>
          for class in own { <option value={class.id}>{class.name}</option> }
        </select>
      </label>
    }
    <p class="muted">
      "Only a class's members see its exams. Any student can sit one for Everyone."
    </p>
  </FormDialog>
}
