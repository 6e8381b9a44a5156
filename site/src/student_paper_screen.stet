// One student's marked paper, as her examiner sees it.
import ../../src/results
import ./layout { Shell }
import ./marked_paper { ReportView }

view StudentPaperScreen(id: Text, student_id: Text) at "/exams/{id}/papers/{student_id}" in Shell {
  live paper = await Server.results.marked_paper(id, student_id)

  <title>"{@paper.student}: {@paper.title}"</title>
  <header>
    <hgroup>
      <h1>"{@paper.student}'s paper"</h1>
      <p>{@paper.title}</p>
    </hgroup>
    <a class="button" href="/exams/{id}">"All papers"</a>
  </header>
  <ReportView report={@paper.report}/>
}
