// A finished paper, with the reason for each mark.
import ../../share/question { letter }
import ../../src/report { MarkedPart, Report }
import ./chain { Chain }
import ./numbers { Amount, marks_text, StartingNumbers }
import ./verdicts { VerdictLabel }

pub view MarkedPaper(report: Report) {
  live saved = report.parts.filter(part => part.verdict is :followed).sum(part => part.earned)

  <p class="setting">{report.setting}</p>
  <div class="with-aside">
    <aside class="card stack tinted" aria-label="Result">
      // The focus brings the score into view when she has just answered the last part.
      <p class="score" tabindex="-1" autofocus><b>"{report.score}"</b>" out of {report.out_of}"</p>
      <Chain parts={report.parts}/>
      if @saved > 0 {
        <p class="saved is-followed">"Following through saved {marks_text(@saved)}."</p>
      }
      <StartingNumbers numbers={report.numbers}/>
    </aside>
    <ol class="parts">
      for at, part in report.parts key at { <MarkedRow position={at} part={part}/> }
    </ol>
  </div>
}

view MarkedRow(position: Int, part: MarkedPart) {
  <li class="marked is-{part.verdict.name}">
    <span class="letter">{letter(position)}</span>
    <h3>{part.prompt}</h3>
    <span class="marks">"{part.earned} / {part.marks}"</span>
    <p class="row">
      if part.answer is some(answer) { <Amount value={answer} unit={part.unit}/> }
      <VerdictLabel verdict={part.verdict}/>
    </p>
    <dl class="workings">
      <dt>"Method"</dt>
      <dd>{part.formula}</dd>
      if part.own_working is some(own_working) {
        <dt>"With the slip"</dt>
        <dd class="own-working">{own_working}</dd>
      }
      <dt>"True value"</dt>
      <dd class="true-working">{part.true_working}</dd>
    </dl>
  </li>
}
