// One exam, as a student sees it before, while and after she sits it.
import icons { Icon }
import ../../src/my_papers { Cover }
import ../../src/sitting
import ./answer_sheet { AnswerSheet }
import ./closing_time { ClosingNote }
import ./layout { Shell }
import ./marked_paper { MarkedSheetView, ReportView }
import ./numbers { marks_text }

view PaperScreen(id: Text) at "/papers/{id}" in Shell {
  live paper = await Server.my_papers.get(id)

  <title>{@paper.cover.title}</title>
  <hgroup>
    <h1>{@paper.cover.title}</h1>
    <p class="row">
      <span>{summary(@paper.cover)}</span>
      <ClosingNote closes_at={@paper.cover.closes_at}/>
    </p>
  </hgroup>
  match @paper.inside {
    :ready => <Instructions id={id}/>
    :missed => <p class="empty">"This exam closed before you started it."</p>
    :not_for_you => <p class="empty">
      "This is where students sit the exam. You can't sit it yourself."
    </p>
    :unfinished(sheet) => <AnswerSheet id={id} sheet={sheet}/>
    :finished(marked) => <MarkedSheetView marked={marked}/>
    :closed(report) => <ReportView report={report}/>
  }
}

pub fn summary(cover: Cover) -> Text {
  audience = cover.class_name.map(name => " for {name}") else ""
  "Set by {cover.examiner}{audience} · {cover.parts.with_noun("part", "parts")} · {marks_text(cover.marks)}"
}

view Instructions(id: Str) {
  <div class="card stack tinted instructions">
    <h2>"Before you start"</h2>
    <ul class="list">
      <li>
        <Icon name={icons.dices}/>
        <div>"Your numbers are your own"<small>"They're dealt to you when you start."</small></div>
      </li>
      <li>
        <Icon name={icons.lock}/>
        <div>
          "Each answer is final"
          <small>
            "Do the parts in order. You'll see your marks when you've finished, and the working when the exam closes."
          </small>
        </div>
      </li>
      <li>
        <Icon name={icons.corner_down_right}/>
        <div>
          "A slip usually costs you only once"
          <small>
            "An answer that follows exactly from your earlier ones earns full marks. But if your own answers leave a part impossible to work out or write, only its true value earns the marks."
          </small>
        </div>
      </li>
      <li>
        <Icon name={icons.eye}/>
        <div>
          "You can't get stuck"
          <small>"Give up a part's marks to see its value, and carry on from there."</small>
        </div>
      </li>
    </ul>
    <button class="primary" on.click={await Server.sitting.start(id)}>"Start the exam"</button>
  </div>
}
