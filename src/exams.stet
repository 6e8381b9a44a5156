// What an examiner does with their own exams.
import server/backend { Staff }
import ./access
import ./state { State }

pub data ListedExam { key id: Text, title: Text }

// Gives the newest first.
export query mine(staff: Staff, db: State) -> List<ListedExam> {
  access.own_exams(db, staff).map(((id, exam)) => ListedExam { id, title: exam.question.title })
}
