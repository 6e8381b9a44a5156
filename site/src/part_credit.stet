// Crediting a faulty part of a closed exam, and taking that back.
import widgets/dialog
import ../../share/question { letter }
import ../../src/credits
import ../../src/exams { OwnExam }
import ./numbers { marks_text }
import ./verdicts { CreditNote }

pub view PartCredit(exam: OwnExam, position: Int) {
  live is_credited = exam.credited.has(position)
  live label = if @is_credited { "Undo credit" } else { "Credit this part" }

  fn credit() {
    marks = marks_text(exam.question.parts[position].marks)
    detail =
      "Everyone who sat the exam will get its {marks}, unless they revealed it. You can undo this."
    if await dialog.confirm("Credit part ({letter(position)})?", detail, accept: "Credit it") {
      await Server.credits.credit_part(exam.id, position)
    }
  }

  <div class="row">
    if @is_credited { <CreditNote/> }
    // It's one button either way, so that it keeps the focus.
    <button
      class="small end"
      aria-label="{@label} ({letter(position)})"
      on.click={
        if @is_credited { await Server.credits.undo(exam.id, position) } else { await credit() }
      }
    >
      {@label}
    </button>
  </div>
}
