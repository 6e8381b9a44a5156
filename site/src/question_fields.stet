// The fields of a question: its wording, its starting numbers and its parts.
import editing { Draft }
import icons { Icon }
import extra/sortable { Sortable }
import ../../share/fraction { Operation }
import ../../share/question { Given, letter, max_givens, max_parts, Part, Question, Rounding }
import ./layout { Field }

pub view QuestionFields(edit question: Draft<Question>) {
  <div class="question-fields">
    <section class="stack">
      <Field label="Title" value={edit @question.title} required/>
      <label>
        "Set the scene"
        <textarea value={edit @question.setting}></textarea>
        <small>"Leave the numbers out. Students see their own beside this."</small>
      </label>
      <label>
        <input type="checkbox" role="switch" checked={edit @question.shows_formulas}/>
        "Show students each part's formula while they work"
      </label>
    </section>
    <GivenList givens={edit @question.givens}/>
    <PartList givens={@question.givens} parts={edit @question.parts}/>
  </div>
}

fn new_id() -> Int { Random.below(1 << 50) }

view GivenList(edit givens: Draft<List<Given>>) {
  fn add() {
    edit given = @givens.add()
    given.id.set(new_id())
    given.step.set(fraction.whole(1))
  }

  <section class="stack" tabindex="-1">
    <hgroup>
      <h2>"Starting numbers"</h2>
      <p>
        "Each student is dealt one value from each range. To fix a number, make both ends the same."
      </p>
    </hgroup>
    for at, given in @givens {
      <GivenFields number={at + 1} given={edit @givens[at]} on.remove={_ = @givens.remove(at)}/>
    }
    <button type="button" class="add" disabled={@givens.size >= max_givens} on.click={add()}>
      <Icon name={icons.plus}/>"Add a starting number"
    </button>
  </section>
}

view GivenFields(number: Int, edit given: Draft<Given>, on.remove) {
  live which = "of number {number}"

  <div class="card given">
    <Field label="Name" aria-label="Name {@which}" value={edit @given.name} required/>
    <Field label="From" aria-label="From, {@which}" value={edit @given.lowest} required/>
    <Field label="To" aria-label="To, {@which}" value={edit @given.highest} required/>
    <Field label="Step" aria-label="Step {@which}" value={edit @given.step} required/>
    <Field label="Unit" aria-label="Unit {@which}" value={edit @given.unit}/>
    <RemoveButton aria-label="Remove number {number}" on.click={on.remove()}/>
  </div>
}

// Something that a part may use as one of its two numbers.
data Choice { key id: Int, label: Text }

view PartList(givens: Draft<List<Given>>, edit parts: Draft<List<Part>>) {
  live ids = @parts.map(id_of)
  live given_choices =
    givens.map(given => Choice { id: given.id.value() else 0, label: given.name.text() })
  live part_choices =
    List.filled_by(@ids.size, at => Choice { id: @ids[at], label: "Answer ({letter(at)})" })

  // A new part most often goes on from the one before it.
  fn add() {
    previous = copy @ids.last()
    edit part = @parts.add()
    part.id.set(new_id())
    part.operation.set(:add)
    if previous is some(id) { part.left.set(id) }
  }

  <section class="stack" tabindex="-1">
    <hgroup>
      <h2>"Parts"</h2>
      <p>"Each part combines two starting numbers or earlier answers."</p>
    </hgroup>
    <Sortable
      items={@ids}
      id={id => id}
      name={id => "part ({letter(@ids.find(id) else 0)})"}
      label="Parts"
      hidden={@ids.is_empty()}
      by_handle_only={true}
      on.move={
        moved = @parts.remove(value.from.index)
        @parts.insert(value.to.index, moved)
      }
    >
      view row(id) {
        if @ids.find(id) is some(at) {
          <PartFields
            position={at}
            choices={@given_choices + @part_choices[..at]}
            part={edit @parts[at]}
            on.remove={_ = @parts.remove(at)}
          />
        }
      }
    </Sortable>
    <button type="button" class="add" disabled={@parts.size >= max_parts} on.click={add()}>
      <Icon name={icons.plus}/>"Add a part"
    </button>
  </section>
}

fn id_of(part: Draft<Part>) -> Int {
  part.id.value() else panic("a part gets its id as it's added")
}

view PartFields(position: Int, choices: List<Choice>, edit part: Draft<Part>, on.remove) {
  live which = "({letter(position)})"

  <div class="part">
    <div class="wording">
      <span class="letter">{letter(position)}</span>
      <Field
        label="What to find"
        aria-label="What to find in {@which}"
        value={edit @part.prompt}
        required
      />
      <RemoveButton aria-label="Remove part {@which}" on.click={on.remove()}/>
    </div>
    <div class="formula">
      <SourceSelect label="First number in {@which}" choices={choices} source={edit @part.left}/>
      <select aria-label="Operation in {@which}" value={edit @part.operation}>
        for operation in Operation.all key operation {
          <option value={operation.name}>{operation.sign}</option>
        }
      </select>
      <SourceSelect label="Second number in {@which}" choices={choices} source={edit @part.right}/>
    </div>
    <div class="marking">
      <label>
        "Round to"
        <select aria-label="Round to, in {@which}" value={edit @part.rounding}>
          for rounding in Rounding.all key rounding {
            <option value={rounding.name}>{rounding.words}</option>
          }
        </select>
      </label>
      <Field label="Unit" aria-label="Unit of {@which}" value={edit @part.unit}/>
      <Field
        label="Marks"
        aria-label="Marks for {@which}"
        type="number"
        value={edit @part.marks}
        required
      />
    </div>
  </div>
}

view SourceSelect(label: Str, choices: List<Choice>, edit source: Draft<Int>) {
  <div>
    <select aria-label={label} value={edit @source} required>
      <option value="">"Choose…"</option>
      for choice in choices { <option value="{choice.id}">{choice.label}</option> }

      // Keeping the link lets the examiner mend it by moving the part back.
      if @source.value() is some(id) and not choices.any(choice => choice.id == id) {
        <option value="{id}">"⚠ Moved or removed"</option>
      }
    </select>
  </div>
}

view RemoveButton(...button) {
  <button type="button" class="ghost icon" ...><Icon name={icons.trash_2}/></button>
}
