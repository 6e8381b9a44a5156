// One exam, as its examiner sees it.
import widgets/tabs
import ../../src/exams { OwnExam }
import ../../src/results
import ./closing_time { ClosingNote }
import ./editor_screens { has_unsaved_changes, unsaved_warning }
import ./exam_actions { ExamActions }
import ./exam_list { StageBadge }
import ./exam_summary { ExamFigures, PartBreakdown }
import ./layout { Shell }
import ./mark_scheme { MarkScheme }
import ./results_table { ResultsTable }

table Section | title: Str {
  papers      | "Papers"
  parts       | "Part by part"
  scheme      | "Mark scheme"
}

view ExamScreen(id: Text, edit section: Section = :papers) at "/exams/{id}" in Shell {
  live exam = await Server.exams.get(id)
  live papers = await Server.results.list(id)

  <title>{@exam.question.title}</title>
  <header>
    <hgroup>
      <h1>{@exam.question.title}</h1>
      <p class="row">
        <StageBadge stage={@exam.stage}/>
        <b>"For {@exam.class_name else "Everyone"}"</b>
        <RoomNote exam={@exam}/>
        if @exam.stage is not :closed { <ClosingNote closes_at={@exam.closes_at}/> }
      </p>
    </hgroup>
    <ExamActions exam={@exam}/>
  </header>
  if @exam.stage is :draft {
    if has_unsaved_changes(id) {
      <p class="alert warning">"{unsaved_warning} Press Edit to save or cancel them."</p>
    }
    if @exam.class_warning is some(warning) { <p class="alert warning">{warning}</p> }
    <MarkScheme question={@exam.question} is_draft={true}/>
  } else {
    <ExamFigures exam={@exam} results={@papers}/>
    <tabs.Tabs
      id="sections"
      aria-label="Sections"
      items={Section.all}
      selected={@section}
      on.select={@section = value}
    >
      view label(tab) { {tab.title} }
    </tabs.Tabs>
    <tabs.Panel id="sections" class="stack">
      match @section {
        :papers => <ResultsTable exam={@exam} results={@papers}/>
        :parts => <PartBreakdown exam={@exam} results={@papers}/>
        :scheme => <MarkScheme question={@exam.question} is_draft={false}/>
      }
    </tabs.Panel>
  }
}

view RoomNote(exam: OwnExam) {
  match exam.stage {
    :draft => <span>"Room for about {exam.sets_left.with_noun("student", "students")}"</span>
    :open => <span class.danger={exam.sets_left == 0}>
      "{exam.sets_left.with_noun("set", "sets")} of numbers left"
    </span>
    :closed => {}
  }
}
