// The first screen, which lists the exams that someone sets or sits.
import ../../src/account
import ./exam_list { ExamList }
import ./layout { Shell }
import ./paper_list { PaperList }

view HomeScreen() at "/" in Shell {
  live me = await Server.account.me()

  if @me.is_examiner { <ExamList/> } else { <PaperList/> }
}
