// The first screen, which lists the exams that someone sets or sits.
import ../../src/account
import ../../src/exams
import ./layout { Shell }

view HomeScreen() at "/" in Shell {
  live me = await Server.account.me()

  <h1>"Your exams"</h1>
  if @me.is_examiner { <ExamList/> }
}

view ExamList() {
  live listed = Server.exams.mine()

  <a class="button primary" href="/new">"New exam"</a>
  <ul class="list">
    for exam in @listed else [] { <li><a href="/exams/{exam.id}/edit">{exam.title}</a></li> }
  </ul>
}
