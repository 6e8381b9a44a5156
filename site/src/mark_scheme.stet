// A question with its ranges and formulas, for its examiner to read over.
import ../../share/question { Given, Question }
import ../../share/working
import ./numbers { Figures }
import ./part_heading { PartHeading }
import ./worked_example { WorkedExample }

pub view MarkScheme(question: Question, is_draft: Bool) {
  <div class="with-aside">
    <div class="stack">
      <p class="setting">{question.setting}</p>
      <h2>"Starting numbers"</h2>
      <ul class="list ranges">
        for at, given in question.givens key at {
          <li>
            <div>{given.name}</div>
            <span><Figures text={range_text(given)}/></span>
          </li>
        }
      </ul>
      <h2>"Parts"</h2>
      <ol class="parts">
        for at, part in question.parts key at {
          <li>
            <PartHeading position={at} prompt={part.prompt} marks={part.marks}/>
            <p class="muted">
              {working.formula(question, part)}
              if part.rounding is not :exact { ", to {part.rounding.words}" }
            </p>
          </li>
        }
      </ol>
    </div>
    <WorkedExample question={copy question} is_draft={is_draft}/>
  </div>
}

fn range_text(given: Given) -> Text {
  if given.lowest == given.highest { return "{given.lowest} {given.unit}" }
  "{given.lowest} to {given.highest} {given.unit} in steps of {given.step}"
}
