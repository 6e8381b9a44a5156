// Showing and setting the time at which an exam closes by itself.
import editing { Draft }
import locale
import widgets/relative_time { RelativeTime }
import ../../src/closing
import ../../src/exams { OwnExam }
import ./form_dialog { FormDialog }

pub view ClosingNote(closes_at: Moment?) {
  if closes_at is some(moment) {
    <span class="closing-note">
      "Closes {locale.date_time(moment)} (" <RelativeTime at={moment}/> ")"
    </span>
  }
}

pub view ClosingTimeDialog(exam: OwnExam, on.close) {
  var draft = Draft.of(exam.closes_at)

  <FormDialog
    label="Set the closing time"
    heading="When should it close?"
    edits={edit @draft}
    key={exam.id}
    on.submit={
      await Server.closing.set_time(exam.id, form)
      on.close()
    }
    on.close={on.close()}
  >
    <label>
      "Closes at"
      <input type="datetime-local" value={edit @draft}/>
    </label>
    <p class="muted">
      "Unfinished papers are then marked as they stand. Leave this blank to close the exam by hand."
    </p>
  </FormDialog>
}
