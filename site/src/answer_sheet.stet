// The paper that a student is working on.
import icons { Icon }
import widgets/dialog
import ../../share/question { letter }
import ../../src/sheet { Sheet, SheetPart }
import ../../src/sitting
import ./numbers { Amount, marks_text, StartingNumbers }
import ./part_heading { PartHeading }

pub view AnswerSheet(id: Str, sheet: Sheet) {
  live done = sheet.parts.count(part => part.progress is :answered(_) | :revealed(_))

  fn hand_in() {
    detail = "The parts that you haven't done will earn no marks."
    if await dialog.confirm("Hand in now?", detail, accept: "Hand in", is_destructive: true) {
      await Server.sitting.hand_in(id)
    }
  }

  <p class="setting">{sheet.setting}</p>
  <div class="with-aside">
    <aside class="card stack tinted" aria-label="Your numbers">
      <h2>"Your numbers"</h2>
      <StartingNumbers numbers={sheet.numbers}/>
      <label>
        "{@done} of {sheet.parts.size} done"
        <progress value={@done} max={sheet.parts.size}></progress>
      </label>
    </aside>
    <div class="stack">
      <ol class="parts" tabindex="-1">
        for at, part in sheet.parts key at { <PartRow id={id} position={at} part={part}/> }
      </ol>
      <div class="row">
        <span class="muted">"Each answer is saved as you lock it in."</span>
        <button class="ghost end" on.click={await hand_in()}>"Hand in early"</button>
      </div>
    </div>
  </div>
}

view PartRow(id: Str, position: Int, part: SheetPart) {
  <li aria-current={if part.progress is :next { "step" }} class.later={part.progress is :later}>
    <PartHeading position={position} prompt={part.prompt} marks={part.marks}/>
    if part.formula is some(formula) { <p class="muted formula">{formula}</p> }
    match part.progress {
      :answered(value) => <p class="entry">"You wrote " <Amount value={value} unit={part.unit}/></p>
      :revealed(value) => <p class="entry">
        "You gave up the marks to see " <Amount value={value} unit={part.unit}/>
      </p>
      :next => <AnswerForm id={id} position={position} part={part}/>
      :later => {}
    }
  </li>
}

view AnswerForm(id: Str, position: Int, part: SheetPart) {
  fn give_up() {
    title = "Reveal part ({letter(position)})?"
    detail =
      "You'll see its value and can carry on from it, but you give up its {marks_text(part.marks)}."
    if await dialog.confirm(title, detail, accept: "Reveal it", decline: "Keep trying") {
      await Server.sitting.reveal_part(id, position)
    }
  }

  <form key={position} on.submit={await Server.sitting.answer(id, position, form)}>
    <fieldset name="value">
      <div class="input">
        <input
          name="value"
          aria-label="Your answer to ({letter(position)})"
          autocomplete="off"
          required
          autofocus
        />
        <span>{part.unit}</span>
      </div>
      <small class="muted">
        if part.rounding is :exact {
          "Give the exact value. If its decimal never ends, or is too long for 18 digits, write a fraction, such as 22/7."
        } else {
          "Round to {part.rounding.words}, and use the rounded value from here on."
        }
      </small>
    </fieldset>
    <div class="row">
      <button class="primary">"Lock in answer"</button>
      <button type="button" class="ghost" on.click={await give_up()}>
        <Icon name={icons.eye}/>"I'm stuck"
      </button>
    </div>
  </form>
}
