// Where an examiner writes a new question, or changes a draft.
import drafts as device_drafts
import editing { Draft }
import router
import ../../share/question { Question }
import ../../src/drafts
import ./layout { Shell }
import ./question_fields { QuestionFields }
import ./worked_example { WorkedExample }

view NewExamScreen() at "/new" in Shell {
  live example = await Server.drafts.example_question()
  var draft = Draft<Question>.blank()
  live is_empty = @draft.title.text().is_empty()
    and @draft.setting.text().is_empty()
    and @draft.givens.is_empty()
    and @draft.parts.is_empty()

  fn start_from_example() {
    @draft.set(Question { ..@example, shows_formulas: @draft.shows_formulas.value() == true })
  }

  <title>"New exam"</title>
  <header>
    <h1>"New exam"</h1>
    if @is_empty {
      <button on.click={start_from_example()}>"Start from an example"</button>
    }
  </header>
  <QuestionForm
    question={edit @draft}
    edits={edit @draft}
    key={1}
    on.submit={
      id = await Server.drafts.create(form)
      router.push("/exams/{id}")
    }
    on.cancel={router.push("/")}
  >
    <device_drafts.Autosave name="question"/>
  </QuestionForm>
}

// This has to match the `at` below. The links to the editor use it as well as the warning, so they
// would break if it didn't.
pub fn editor_address(id: Str) -> Href { "/exams/{id}/edit" }

view EditExamScreen(id: Text) at "/exams/{id}/edit" in Shell {
  live saved = await Server.drafts.get(id)
  var draft = Draft.of(@saved)

  <title>"Edit {@saved.title}"</title>
  <h1>"Edit exam"</h1>
  <QuestionForm
    question={edit @draft}
    edits={edit @draft}
    key={id}
    on.submit={
      await Server.drafts.update(id, form)
      router.push("/exams/{id}")
    }
    on.cancel={router.push("/exams/{id}")}
  >
    <device_drafts.Autosave name="question"/>
  </QuestionForm>
}

// Each screen keeps its own draft, and gives the form's `edits`, `key` and `on.submit`. It passes
// Autosave as the child, since Stet wants that in the view that has the draft.
view QuestionForm(edit question: Draft<Question>, children: view(), on.cancel, ...form) {
  <form class="with-aside" ...>
    <div class="stack">
      <QuestionFields question={edit @question}/>
      children()
      <hr/>
      <div class="row">
        <button class="primary">"Save draft"</button>
        <button
          type="button"
          class="ghost"
          on.click={
            form.reset()
            on.cancel()
          }
        >
          "Cancel"
        </button>
      </div>
    </div>
    <WorkedExample question={@question.value()}/>
  </form>
}

// ## Unsaved changes

pub const unsaved_warning = "This draft has unsaved changes, which students won't get."

// Whether this browser is keeping changes from a draft's editor.
pub fn has_unsaved_changes(id: Str) -> Bool {
  device_drafts.on_other_screens().any(kept => kept.path == editor_address(id))
}
