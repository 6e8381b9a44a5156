// How an exam went as a whole. Only finished papers count toward these figures.
import ../../share/question { Question }
import ../../src/exams { OwnExam }
import ../../src/marking { Verdict }
import ../../src/results { PaperResult }
import ./part_credit { PartCredit }
import ./part_heading { PartHeading }
import ./verdicts { attendance_label, label_of, VerdictIcon, VerdictKey }

pub view ExamFigures(exam: OwnExam, results: List<PaperResult>) {
  live scores = results.filter_map(row => row.score)
  live started = results.count(row => row.attendance is :started)

  <dl class="stats">
    if exam.class_id is not none {
      <div>
        <dt>
          {attendance_label(if exam.stage is :closed { :absent } else { :not_started })}
        </dt>
        <dd>"{results.size - @started}"</dd>
      </div>
    }
    <div><dt>"Still working"</dt><dd>"{@started - @scores.size}"</dd></div>
    <div><dt>"Finished"</dt><dd>"{@scores.size}"</dd></div>
    <div>
      <dt>"Average score"</dt>
      <dd>
        if average(@scores) is some(mean) { "{mean} / {exam.question.total_marks()}" } else { "–" }
      </dd>
    </div>
    <div>
      <dt>"Follow-through marks"</dt>
      <dd>"{results.sum(row => followed_marks(exam.question, row))}"</dd>
    </div>
  </dl>
}

type Tenths = Decimal(1)

// Returns none if there are no scores. A half goes away from zero, as it does in a part.
fn average(scores: [Int]) -> Tenths? { Tenths.from_ratio(scores.sum(), scores.size, :half_up) }

fn followed_marks(question: Question, row: PaperResult) -> Int {
  var total = 0
  for at, verdict in row.verdicts {
    if verdict is :followed { total += question.parts[at].marks }
  }

  total
}

// Shows where the slips were made, which is what needs teaching again.
pub view PartBreakdown(exam: OwnExam, results: List<PaperResult>) {
  live has_scores = results.any(row => row.score is not none)

  if not @has_scores and exam.stage is not :closed {
    <p class="empty">"Once a paper is finished, you'll see here how each part went."</p>
  } else {
    <ol class="parts">
      for at, part in exam.question.parts key at {
        <li>
          <PartHeading position={at} prompt={part.prompt} marks={part.marks}/>
          if @has_scores {
            <VerdictBar verdicts={results.filter_map(row => row.verdicts.get(at))}/>
          }
          if exam.stage is :closed { <PartCredit exam={exam} position={at}/> }
        </li>
      }
    </ol>
    if @has_scores { <VerdictKey/> }
  }
}

view VerdictBar(verdicts: List<Verdict>) {
  <div class="bar">
    for verdict in Verdict.all key verdict {
      count = verdicts.count(it => it == verdict)
      if count > 0 {
        <span class="is-{verdict.name}" style.flex-grow="{count}">
          <VerdictIcon verdict={verdict}/>
          "{count}"
          <span class="sr-only">" {label_of(verdict)}"</span>
        </span>
      }
    }
  </div>
}
