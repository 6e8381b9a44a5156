// Who may see and do what. Queries and mutations get their rows from these functions, and don't
// test the user themselves.
import calls
import server/backend { Staff }
import ./state { Exam, State }

// An examiner's exams with their ids, the newest first.
pub fn own_exams(db: State, staff: Staff) -> List<(Text, Exam)> {
  db.exams.all_with_key(it => it.examiner, staff.id).reversed().to_list()
}

pub fn own_exam(db: State, staff: Staff, id: Str) -> Exam {
  if db.exams.get(id) is some(exam) and exam.examiner_id == staff.id { return exam }
  fail calls.not_found("You have no such exam. It may have been deleted.")
}
