// Where an examiner writes a new question, or changes a draft.
import drafts as device_drafts
import editing { Draft }
import router
import ../../share/question { Question }
import ../../src/drafts
import ./layout { Shell }
import ./question_fields { QuestionFields }
import ./worked_example { WorkedExample }

view NewExamScreen() at "/new" in Shell {
  live example = await Server.drafts.example_question()
  var draft = Draft<Question>.blank()
  live is_empty = @draft.title.text().is_empty()
    and @draft.setting.text().is_empty()
    and @draft.givens.is_empty()
    and @draft.parts.is_empty()

  fn start_from_example() {
    @draft.set(Question { ..@example, shows_formulas: @draft.shows_formulas.value() == true })
  }

  <title>"New exam"</title>
  <header>
    <h1>"New exam"</h1>
    if @is_empty {
      <button on.click={start_from_example()}>"Start from an example"</button>
    }
  </header>
  <form
    class="with-aside"
    edits={edit @draft}
    key={1}
    on.submit={
      id = await Server.drafts.create(form)
      router.push("/exams/{id}")
    }
  >
    <div class="stack">
      <QuestionFields question={edit @draft}/>
      <device_drafts.Autosave name="question"/>
      <SaveOrCancel
        on.click={
          form.reset()
          router.push("/")
        }
      />
    </div>
    <WorkedExample question={@draft.value()}/>
  </form>
}

view EditExamScreen(id: Text) at "/exams/{id}/edit" in Shell {
  live saved = await Server.drafts.get(id)
  var draft = Draft.of(@saved)

  <title>"Edit {@saved.title}"</title>
  <h1>"Edit exam"</h1>
  <form
    class="with-aside"
    edits={edit @draft}
    key={id}
    on.submit={
      await Server.drafts.update(id, form)
      router.push("/exams/{id}")
    }
  >
    <div class="stack">
      <QuestionFields question={edit @draft}/>
      <device_drafts.Autosave name="question"/>
      <SaveOrCancel
        on.click={
          form.reset()
          router.push("/exams/{id}")
        }
      />
    </div>
    <WorkedExample question={@draft.value()}/>
  </form>
}

// Its handler goes to Cancel, since Save submits the form.
view SaveOrCancel(...button) {
  <hr/>
  <div class="row">
    <button class="primary">"Save draft"</button>
    <button type="button" class="ghost" ...>"Cancel"</button>
  </div>
}
