import calls { ExportCall }
import sim
import tasks
import test_tabs { BrowserTab, css }
import server/saved_state
import server/scenarios { TestClient, becomes_true, kill, start }
import ./drafts
import ./exams
import ./main { play }
import ./my_papers
import ./people
import ./results
import ./roles { Role }
import ./sitting
import ./helpers/examiners { download_csv, new_class, new_open_exam, opening, removing }
import ./helpers/samples { anns_class, state_with_due_exam }
import ./helpers/students { sit }
import ./helpers/users { examiner, invited, joined, refusal, signed_in }

const not_closed = "Parts can only be credited once the exam has closed."

fn position(name: Char) -> Position { Int(name) - Int('a') }

fn crediting(id: Str, name: Char) -> ExportCall<()> {
  Server.credits.credit_part(id, position(name))
}

fn undoing(id: Str, name: Char) -> ExportCall<()> { Server.credits.undo(id, position(name)) }

data Trip {
  id: Text,
  class: Text,
  eve: TestClient,
  ann: TestClient,
  bo: TestClient,
  cy: TestClient,
}

// The parts are worth 2, 1, 3 and 4. Ann scores 10, Bo 7 and Cy 2, and Di doesn't start.
fn sat_trip() -> Trip {
  (eve, ann, bo, cy, _) = (examiner(), joined("ann"), joined("bo"), joined("cy"), joined("di"))
  class = new_class(eve, "ann bo cy di")
  id = new_open_exam(eve, class)
  sit(ann, id, "right right right right")
  sit(bo, id, "right right slip follow", slip: 100)
  sit(cy, id, "right")
  cy.send(Server.sitting.hand_in(id))
  Trip { id, class, eve, ann, bo, cy }
}

fn closed_trip() -> Trip {
  trip = sat_trip()
  trip.eve.send(Server.closing.close_now(trip.id))
  trip
}

// In the order of the students' names, with a dash for no score.
fn scores(owner: TestClient, id: Str) -> Text {
  rows = owner.send(Server.results.list(id)).sorted_by(row => row.student)
  rows.map(row => row.score.map(score => "{score}") else "-").join(" ")
}

test "a part can't be credited, or that undone, until the exam has closed" with scenarios {
  play(() => {
    Trip { id, eve, .. } = sat_trip()
    expect refusal(eve, each(crediting(id, 'c'), undoing(id, 'c'))) == not_closed
    eve.send(Server.closing.close_now(id))
    expect scores(eve, id) == "10 7 2 -"
  })
}

test "credits add up, are undone singly, and outlast a restart, and repeats change nothing"
    with scenarios {
  play(() => {
    Trip { id, class, eve, cy, .. } = closed_trip()
    before = eve.send(Server.results.list(id))
    for _ in 0..2 {
      eve.send(crediting(id, 'c'))
      expect scores(eve, id) == "10 10 5 -"
    }

    kill()
    start([])
    expect scores(eve, id) == "10 10 5 -"

    eve.send(removing(class, "cy"))
    eve.send(crediting(id, 'd'))
    expect scores(eve, id) == "10 10 9 -"
    expect cy.send(Server.my_papers.list()).map(row => row.standing) == [:scored(9)]
    for _ in 0..2 {
      eve.send(undoing(id, 'c'))
      expect scores(eve, id) == "10 7 6 -"
    }

    eve.send(undoing(id, 'd'))
    expect eve.send(Server.results.list(id)) == before
  })
}

test "only its examiner credits a part or undoes that, and the part has to exist" with scenarios {
  play(() => {
    Trip { id, eve, bo, .. } = closed_trip()
    eve.send(crediting(id, 'c'))
    outsiders = [examiner("fay"), signed_in("admin")]
    for call in [crediting(id, 'a'), undoing(id, 'a'), crediting(id, 'd'), undoing(id, 'c')] {
      expect bo.send(call) fails e and e.kind is :forbidden
      for outsider in outsiders { expect outsider.send(call) fails e and e.kind is :not_found }
    }

    for call in [crediting(id, 'e'), undoing(id, 'e')] {
      expect refusal(eve, call) == "This exam has no part (e)."
    }

    expect scores(eve, id) == "10 10 5 -"
  })
}

test "an examiner who has been made a student can't credit their exam" with scenarios {
  play(() => {
    (eve, eve_id) = invited("eve", :examiner)
    id = new_open_exam(eve)
    eve.send(Server.closing.close_now(id))
    signed_in("admin").send(Server.people.set_role(eve_id, :student))
    expect eve.send(crediting(id, 'a')) fails e and e.kind is :forbidden
  })
}

test "two screens that credit parts at the same moment both count" (_: sim.Seed) with scenarios {
  set_time_limit(5m)
  play(() => {
    Trip { id, eve, .. } = closed_trip()
    racing = [(copy eve, crediting(id, 'b')), (signed_in("eve"), crediting(id, 'c'))]
    told = simulate(only: [], () => tasks.map_index(2, at => refusal(racing[at].0, racing[at].1)))
    expect told == ["", ""] and scores(eve, id) == "10 10 6 -"
  })
}

test "a copy has no credits" with scenarios {
  play(() => {
    Trip { id, eve, bo, .. } = closed_trip()
    eve.send(crediting(id, 'b'))
    eve.send(crediting(id, 'c'))
    again = eve.send(Server.drafts.make_copy(id))
    expect [crediting(again, 'c'), undoing(again, 'c')].all(
      call => refusal(eve, call) == not_closed
    )
    eve.send(opening(eve, again))
    sit(bo, again, "right right slip follow", slip: 100)
    eve.send(Server.closing.close_now(again))
    expect scores(eve, again) == "- 7 - -" and scores(eve, id) == "10 10 6 -"
    expect eve.send(Server.exams.get(again)).credited.is_empty()
  })
}

test "a credit reaches a paper that was left blank, but not a part that was revealed"
    with scenarios {
  play(() => {
    eve = examiner()
    id = new_open_exam(eve)
    sit(joined("ann"), id, "")
    sit(joined("bo"), id, "right right reveal right")
    eve.send(Server.closing.close_now(id))
    eve.send(crediting(id, 'c'))
    expect scores(eve, id) == "3 7"
  })
}

test "a part can be credited from the closing time on, and the exam then closes with its list" {
  before = state_with_due_exam()
  var db = copy before, tx = saved_state.fake_tx("eve", Moment.epoch(), Role.examiner.rank())
  expect credit_part(edit db, edit tx, "later", 2) fails calls.CallError(e)
    and e.message == not_closed
  credit_part(edit db, edit tx, "due", 2)
  saved_state.run_rules(before, db, edit tx)
  expect tx.broken_rule is none and db.closed_lists.get("due") == anns_class
  expect db.exams.get("due") is some(saved) and saved.stage is :closed and saved.credited == [2]
}

// ## On the page

fn press_credit(tab: BrowserTab, name: Char) {
  tab.click("Credit this part ({name})")
  tab.click("Credit it")
}

// The letters of the parts that say they were credited.
fn noted(tab: BrowserTab) -> Text {
  var letters = List<Text>()
  for at, part in tab.texts(css(".parts > li")) {
    if part.contains("Credited by the examiner") { letters.push(letter(at)) }
  }

  letters.join(" ")
}

fn comes_to_show(tab: BrowserTab, text: Str) -> Bool {
  becomes_true(15s, () => tab.is_visible(text))
}

test "a part is only offered for credit once the exam has closed, and the examiner is asked first"
    with scenarios, test_tabs {
  play(() => {
    Trip { id, eve, .. } = sat_trip()
    tab = eve.open_tab("/exams/{id}?section=parts")
    expect tab.count(css(".parts > li")) == 4 and tab.count(css(".parts button")) == 0
    tab.click("Close exam")
    tab.click("Close it")
    expect tab.texts(css(".parts button")) == List.filled(4, "Credit this part")

    tab.click("Credit this part (c)")
    expect tab.is_visible("Credit part (c)?")
      and tab.screen().contains("will get its 3 marks, unless they revealed it.")
    tab.click("Cancel")
    expect noted(tab) == "" and tab.texts(css(".stats dd")) == ["1", "0", "3", "6.3 / 10", "4"]
  })
}

test "a credit reaches every open screen and both CSVs" with scenarios, test_tabs {
  play(() => {
    Trip { id, class, eve, ann, bo, cy } = closed_trip()
    (anns, bos, cys) =
      (ann.open_tab("/papers/{id}"), bo.open_tab("/papers/{id}"), cy.open_tab("/papers/{id}"))
    (cys_list, results_tab) = (cy.open_tab("/"), eve.open_tab("/exams/{id}"))
    book = eve.open_tab("/classes/{class}?section=mark_book")
    marker = eve.open_tab("/exams/{id}")
    marker.click("bo")
    (anns_before, bos_working) = (anns.screen(), bos.texts(css(".amount, .workings")))
    expect bos.is_visible("7 out of 10") and marker.is_visible("7 out of 10")

    tab = eve.open_tab("/exams/{id}?section=parts")
    press_credit(tab, 'c')
    expect noted(tab) == "c" and tab.texts(css(".stats dd")) == ["1", "0", "3", "8.3 / 10", "4"]
    expect tab.texts(css(".parts button"))
      == ["Credit this part", "Credit this part", "Undo credit", "Credit this part"]

    for report in [bos, marker] {
      expect comes_to_show(report, "10 out of 10") and noted(report) == "c"
      expect report.texts(css(".verdict")) == ["Right", "Right", "Wrong", "Followed from a slip"]
      expect report.texts(css(".marks")) == ["2 / 2", "1 / 1", "3 / 3", "4 / 4"]
      expect report.texts(css(".amount, .workings")) == bos_working
      expect report.is_visible("Following through saved 4 marks.")
    }

    expect comes_to_show(cys, "5 out of 10") and noted(cys) == "c"
    expect cys.texts(css(".verdict")) == ["Right", "Not answered", "Not answered", "Not answered"]
    expect cys.texts(css(".marks")) == ["2 / 2", "0 / 1", "3 / 3", "0 / 4"]
    expect comes_to_show(cys_list, "5 out of 10") and anns.screen() == anns_before

    expect comes_to_show(results_tab, "5 / 10")
    expect results_tab.texts(css("tbody b, tbody .badge"))
      == ["10 / 10", "10 / 10", "5 / 10", "Absent"]
    expect download_csv(results_tab) == [
      "Student,Email,Score,Out of,Part a,Part b,Part c (credited),Part d",
      `"ann","ann@example.com","10","10","Right","Right","Right","Right"`,
      `"bo","bo@example.com","10","10","Right","Right","Wrong","Followed from a slip"`,
      `"cy","cy@example.com","5","10","Right","Not answered","Not answered","Not answered"`,
      `"di","di@example.com","Absent","10","","","",""`,
    ]

    expect comes_to_show(book, "5 out of 10")
    expect book.texts(css("tbody td")).chunks(4).map(cells => cells[2..].join("|"))
      == ["10|10 out of 10", "10|10 out of 10", "5|5 out of 10", "Absent|"]
    expect download_csv(book)[1..] == [
      `"ann","ann@example.com","10","10","10"`,
      `"bo","bo@example.com","10","10","10"`,
      `"cy","cy@example.com","5","5","10"`,
      `"di","di@example.com","Absent","",""`,
    ]
  })
}

test "undoing every credit puts the reports, the results and their CSV back"
    with scenarios, test_tabs {
  play(() => {
    Trip { id, class, eve, ann, bo, cy } = closed_trip()
    watching = [ann, bo, cy].map(student => student.open_tab("/papers/{id}"))
    results_tab = eve.open_tab("/exams/{id}")
    reports_before = watching.map(report => report.screen())
    (results_before, csv_before) =
      (results_tab.texts(css(".stats, tbody")), download_csv(results_tab))

    tab = eve.open_tab("/exams/{id}?section=parts")
    press_credit(tab, 'c')
    eve.send(removing(class, "cy"))
    press_credit(tab, 'd')
    expect noted(tab) == "c d" and tab.texts(css(".stats dd"))[3..] == ["9.7 / 10", "4"]
    expect comes_to_show(watching[2], "9 out of 10") and watching.map(noted) == ["", "c", "c d"]
    expect watching[1].texts(css(".marks"))[3] == "4 / 4"

    tab.click("Undo credit (c)")
    expect noted(tab) == "d" and tab.texts(css(".stats dd"))[3..] == ["7.7 / 10", "4"]
    tab.click("Undo credit (d)")
    expect noted(tab) == "" and comes_to_show(results_tab, "6.3 / 10")
    expect becomes_true(15s, () => watching.map(report => report.screen()) == reports_before)
    expect results_tab.texts(css(".stats, tbody")) == results_before
    expect download_csv(results_tab) == csv_before
  })
}

test "a part can be credited though nobody sat the exam, and its results stay empty"
    with scenarios, test_tabs {
  play(() => {
    eve = examiner()
    id = new_open_exam(eve)
    eve.send(Server.closing.close_now(id))
    tab = eve.open_tab("/exams/{id}?section=parts")
    press_credit(tab, 'a')
    expect noted(tab) == "a" and tab.texts(css(".stats dd")) == ["0", "0", "–", "0"]
    tab.click("Papers")
    expect tab.is_visible("Nobody has started this exam.") and scores(eve, id) == ""
  })
}
