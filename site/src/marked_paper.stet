// A finished paper. A Report has the reason for each mark, and a MarkedSheet doesn't. The views
// that they share take plain values, so a student's open exam needs nothing from a Report.
import ../../share/fraction { Fraction }
import ../../share/working { StartingNumber }
import ../../src/marked_sheet { MarkedSheet, SheetPartMarks }
import ../../src/marking { Verdict }
import ../../src/report { Report, ReportPart }
import ../../src/sheet { SheetPart }
import ./chain { Chain }
import ./numbers { Amount, Figures, marks_text, StartingNumbers }
import ./part_heading { PartHeading }
import ./verdicts { CreditNote, VerdictLabel }

// ## With the working

pub view ReportView(report: Report) {
  live saved = report.parts.filter(part => part.verdict is :followed).sum(part => part.earned)

  <MarkedFrame
    setting={report.setting}
    numbers={report.numbers}
    score={report.score}
    out_of={report.out_of}
  >
    view below_score() {
      <Chain parts={report.parts}/>
      if @saved > 0 {
        <p class="saved is-followed">"Following through saved {marks_text(@saved)}."</p>
      }
    }
    view rows() {
      for at, part in report.parts key at { <ReportRow position={at} part={part}/> }
    }
  </MarkedFrame>
}

view ReportRow(position: Int, part: ReportPart) {
  <li class="marked is-{part.verdict.name}">
    <PartHeading position={position} prompt={part.prompt} marks={part.marks} earned={part.earned}/>
    <AnswerAndVerdict
      answer={part.answer}
      unit={part.unit}
      verdict={part.verdict}
      is_raised={part.is_raised}
    />
    <dl class="workings">
      <dt>"Method"</dt>
      <dd>{part.formula}</dd>
      if part.own_working is some(own_working) {
        <dt>"With the slip"</dt>
        <dd class="own-working"><Figures text={own_working}/></dd>
      }
      <dt>"True value"</dt>
      <dd class="true-working"><Figures text={part.true_working}/></dd>
    </dl>
  </li>
}

// ## Without it

// What a student sees of her finished paper while the exam is still open.
pub view MarkedSheetView(marked: MarkedSheet) {
  <MarkedFrame
    setting={marked.sheet.setting}
    numbers={marked.sheet.numbers}
    score={marked.score}
    out_of={marked.out_of}
  >
    view below_score() {
      <p class="muted note">"The working will appear here when the exam closes."</p>
    }
    view rows() {
      for at, part in marked.sheet.parts key at {
        <MarkedSheetRow position={at} part={part} marks={marked.marks[at]}/>
      }
    }
  </MarkedFrame>
}

view MarkedSheetRow(position: Int, part: SheetPart, marks: SheetPartMarks) {
  live entered: Fraction? = if part.progress is :answered(value) | :revealed(value) {
    value
  } else {
    none
  }

  <li class="marked is-{marks.verdict.name}">
    <PartHeading position={position} prompt={part.prompt} marks={part.marks} earned={marks.earned}/>
    if part.formula is some(formula) { <p class="muted">{formula}</p> }
    <AnswerAndVerdict answer={@entered} unit={part.unit} verdict={marks.verdict}/>
  </li>
}

// ## What they share

view MarkedFrame(
  setting: Str,
  numbers: List<StartingNumber>,
  score: Int,
  out_of: Int,
  below_score: view(),
  rows: view(),
) {
  <p class="setting">{setting}</p>
  <div class="with-aside">
    <aside class="card stack tinted" aria-label="Result">
      // The focus brings the score into view when she has just answered the last part.
      <p class="score" tabindex="-1" autofocus><b>"{score}"</b>" out of {out_of}"</p>
      below_score()
      <StartingNumbers numbers={numbers}/>
    </aside>
    <ol class="parts">rows()</ol>
  </div>
}

view AnswerAndVerdict(answer: Fraction?, unit: Str, verdict: Verdict, is_raised: Bool = false) {
  <p class="row">
    if answer is some(value) { <Amount value={value} unit={unit}/> }
    <VerdictLabel verdict={verdict}/>
    if is_raised { <CreditNote/> }
  </p>
}
