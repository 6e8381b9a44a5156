// Which class an exam is for.
part of state

// The ids of a class's exams at one stage, in the order in which they were created.
pub fn State.exams_for(self, class_id: Str, stage: Stage) -> List<Text> {
  claim every id: Text {
    result.has(id)
      == (@exams.row(id) is some(exam) and exam.class_id == class_id and exam.stage == stage)
  }

  ids = @exams.all_with_key(it => it.class, class_id).keys()
  ids.filter(id => @exams.get(id)?.stage == stage)
}

// Returns none for an exam that's for Everyone.
pub fn State.class_name_of(self, exam: Exam) -> Text? {
  @classes.read(try exam.class_id, class => Text(class.name))
}
