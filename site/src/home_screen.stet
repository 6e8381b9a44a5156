// The first screen, which lists the exams that someone sets or sits.
import ../../src/account
import ../../src/exams
import ./layout { Shell }

view HomeScreen() at "/" in Shell {
  live me = await Server.account.me()

  <h1>"Your exams"</h1>
  if @me.is_examiner { <ExamList/> }
}

view ExamList() {
  live listed = Server.exams.mine()

  <ul class="list">
    for exam in @listed else [] { <li>{exam.title}</li> }
  </ul>
}
