// Shows an examiner how a question comes out for one student, or else what's wrong with it.
import icons { Icon }
import ../../share/dealing
import ../../share/dealing { Deal }
import ../../share/question { letter, Question }
import ../../share/readiness
import ../../share/working
import ./numbers { Figures, marks_text, StartingNumbers }

// `question` is none while a field in the editor is blank or doesn't fit. Only a draft's problems
// and warning are shown, since an exam that has been opened can't be changed.
pub view WorkedExample(question: Question?, is_draft: Bool = true) {
  var seed = 0
  live problems: List<Text> = if is_draft and question is some(draft) {
    readiness.problems(draft, 0)
  } else {
    []
  }

  live warning: Text? = if is_draft and question is some(draft) and @problems.is_empty() {
    readiness.long_answer_warning(draft, 0)
  } else {
    none
  }

  <aside class="card stack tinted" aria-label="Worked example">
    <h2>"Worked example"</h2>
    if question is none {
      <p class="muted">"Fill in each field to see the question worked out for one student."</p>
    }
    for at, problem in @problems key at { <p class="alert warning">{problem}</p> }
    if @warning is some(warning) { <p class="alert warning">{warning}</p> }
    if question is some(whole)
        and @problems.is_empty()
        and dealing.deal_for_seat(whole, @seed, 0) is some(deal) {
      <Solution question={whole} deal={deal}/>
      <div class="row">
        <span class="muted">"{marks_text(whole.total_marks())} in all"</span>
        <button type="button" class="small end" on.click={@seed += 1}>
          <Icon name={icons.dices}/>"Deal again"
        </button>
      </div>
    }
  </aside>
}

view Solution(question: Question, deal: Deal) {
  <StartingNumbers numbers={working.starting_numbers(question, deal.numbers)}/>
  <ol class="solution">
    for at, part in question.parts key at {
      <li>
        <span class="letter">{letter(at)}</span>
        <p><Figures text={working.equation(question, part, deal.numbers, deal.true_values)}/></p>
      </li>
    }
  </ol>
}
