// A finished paper, with or without the reason for each mark.
import ../../src/marked_sheet { MarkedSheet, SheetPartMarks }
import ../../src/report { Report, ReportPart }
import ../../src/sheet { SheetPart }
import ./chain { Chain }
import ./numbers { Amount, Figures, marks_text, StartingNumbers }
import ./part_heading { PartHeading }
import ./verdicts { CreditNote, VerdictLabel }

pub view ReportView(report: Report) {
  live saved = report.parts.filter(part => part.verdict is :followed).sum(part => part.earned)

  <p class="setting">{report.setting}</p>
  <div class="with-aside">
    <aside class="card stack tinted" aria-label="Result">
      <Score score={report.score} out_of={report.out_of}/>
      <Chain parts={report.parts}/>
      if @saved > 0 {
        <p class="saved is-followed">"Following through saved {marks_text(@saved)}."</p>
      }
      <StartingNumbers numbers={report.numbers}/>
    </aside>
    <ol class="parts">
      for at, part in report.parts key at { <ReportRow position={at} part={part}/> }
    </ol>
  </div>
}

view ReportRow(position: Int, part: ReportPart) {
  <li class="marked is-{part.verdict.name}">
    <PartHeading position={position} prompt={part.prompt} marks={part.marks} earned={part.earned}/>
    <p class="row">
      if part.answer is some(answer) { <Amount value={answer} unit={part.unit}/> }
      <VerdictLabel verdict={part.verdict}/>
      if part.is_raised { <CreditNote/> }
    </p>
    <dl class="workings">
      <dt>"Method"</dt>
      <dd>{part.formula}</dd>
      if part.own_working is some(own_working) {
        <dt>"With the slip"</dt>
        <dd class="own-working"><Figures text={own_working}/></dd>
      }
      <dt>"True value"</dt>
      <dd class="true-working"><Figures text={part.true_working}/></dd>
    </dl>
  </li>
}

// What a student sees of her finished paper while the exam is still open.
pub view MarkedSheetView(marked: MarkedSheet) {
  <p class="setting">{marked.sheet.setting}</p>
  <div class="with-aside">
    <aside class="card stack tinted" aria-label="Result">
      <Score score={marked.score} out_of={marked.out_of}/>
      <p class="muted note">"The working will appear here when the exam closes."</p>
      <StartingNumbers numbers={marked.sheet.numbers}/>
    </aside>
    <ol class="parts">
      for at, part in marked.sheet.parts key at {
        <MarkedSheetRow position={at} part={part} marks={marked.marks[at]}/>
      }
    </ol>
  </div>
}

view MarkedSheetRow(position: Int, part: SheetPart, marks: SheetPartMarks) {
  <li class="marked is-{marks.verdict.name}">
    <PartHeading position={position} prompt={part.prompt} marks={part.marks} earned={marks.earned}/>
    if part.formula is some(formula) { <p class="muted">{formula}</p> }
    <p class="row">
      if part.progress is :answered(value) | :revealed(value) {
        <Amount value={value} unit={part.unit}/>
      }
      <VerdictLabel verdict={marks.verdict}/>
    </p>
  </li>
}

// The focus brings the score into view when she has just answered the last part.
view Score(score: Int, out_of: Int) {
  <p class="score" tabindex="-1" autofocus><b>"{score}"</b>" out of {out_of}"</p>
}
