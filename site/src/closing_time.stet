// Showing and setting the time at which an exam closes by itself.
import editing { Draft }
import locale
import widgets/dialog
import widgets/relative_time { RelativeTime }
import ../../src/closing
import ../../src/exams { OwnExam }

pub view ClosingNote(closes_at: Moment?) {
  if closes_at is some(moment) {
    <span class="closing-note">
      "Closes {locale.date_time(moment)} (" <RelativeTime at={moment}/> ")"
    </span>
  }
}

pub view ClosingTimeDialog(exam: OwnExam, on.close) {
  var draft = Draft.of(exam.closes_at)

  <dialog.Dialog aria-label="Set the closing time" on.close={on.close()}>
    <form
      edits={edit @draft}
      key={exam.id}
      on.submit={
        await Server.closing.set_time(exam.id, form)
        on.close()
      }
    >
      <h2>"When should it close?"</h2>
      <label>
        "Closes at"
        <input type="datetime-local" value={edit @draft}/>
      </label>
      <p class="muted">
        "Unfinished papers are then marked as they stand. Leave this blank to close the exam by hand."
      </p>
      <footer>
        <button type="button" on.click={on.close()}>"Cancel"</button>
        <button class="primary">"Save"</button>
      </footer>
    </form>
  </dialog.Dialog>
}
