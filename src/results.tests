import calls { Edit }
import test_tabs { css }
import server/scenarios { TestClient, becomes_true, wait }
import ./closing
import ./main { play }
import ./my_papers
import ./people
import ./sitting
import ./helpers/examiners {
  adding, close_while_watching, deleting, download_csv, new_class, new_open_exam, removing,
}
import ./helpers/students { answering, is_hidden_from, sheet_of, sit }
import ./helpers/users { examiner, invited, joined, signed_in }

// Ann scores 10, Bo 8 and Cy 5. Di has done two parts, and is still working.
fn sat_by_four(setter: TestClient) -> Text {
  id = new_open_exam(setter)
  sit(joined("cy"), id, "slip follow reveal right")
  sit(joined("di"), id, "right right")
  sit(joined("ann"), id, "right right right right")
  sit(joined("bo"), id, "slip follow follow follow")
  id
}

test "the examiner sees each finished paper's marks, and how far the rest have got"
    with scenarios, test_tabs {
  play(() => {
    eve = examiner()
    id = sat_by_four(eve)
    sit(joined("ed"), new_open_exam(eve), "right")
    tab = eve.open_tab("/exams/{id}")
    expect tab.texts(css("tbody td:first-child")) == ["ann", "bo", "cy", "di"]
    expect tab.texts(css("tbody b")) == ["10 / 10", "8 / 10", "5 / 10"]
    expect tab.texts(css(".strip .is-followed")) == ["b", "c", "d", "b"]
    expect tab.is_visible("2 of 4 done") and tab.is_visible("di@example.com")

    signed_in("di").send(Server.sitting.hand_in(id))
    expect becomes_true(15s, () => tab.is_visible("3 / 10"))
    tab.click("Exams")
    expect tab.texts(css("tbody td:last-child")) == ["1", "4"]
  })
}

test "the examiner sees at once the marked paper that its student will" with scenarios, test_tabs {
  play(() => {
    eve = examiner()
    id = sat_by_four(eve)
    (marker, student) = (eve.open_tab("/exams/{id}"), signed_in("cy").open_tab("/papers/{id}"))
    marker.click("cy")
    expect marker.is_visible("cy's paper") and marker.is_visible("5 out of 10")
    expect marker.texts(css(".verdict")) == ["Wrong", "Followed from a slip", "Revealed", "Right"]
    seen_at_once = marker.texts(css(".with-aside"))
    close_while_watching(eve, id, student)
    expect student.texts(css(".with-aside")) == seen_at_once
  })
}

test "a paper is only shown to its own examiner, and only once it's finished" with scenarios {
  play(() => {
    ((eve, eve_id), (ann, ann_id)) = (invited("eve", :examiner), invited("ann"))
    id = new_open_exam(eve)
    asking = Server.results.marked_paper(id, ann_id)
    expect eve.send(asking) fails e and e.kind is :not_found
    sit(ann, id, "right")
    expect eve.send(asking) fails e and e.message == "This paper isn't finished yet."
    ann.send(Server.sitting.hand_in(id))
    expect eve.send(asking).report.score == 2

    admin = signed_in("admin")
    admin.send(Server.people.set_role(eve_id, :student))
    for student in [joined("bo"), eve] {
      expect student.send(asking) fails e and e.kind is :forbidden
      expect student.send(Server.results.list(id)) fails e and e.kind is :forbidden
    }

    for colleague in [examiner("fay"), admin] {
      expect colleague.send(asking) fails e and e.kind is :not_found
      expect colleague.send(Server.results.list(id)) fails e and e.kind is :not_found
    }
  })
}

test "an exam's figures count only finished papers" with scenarios, test_tabs {
  play(() => {
    eve = examiner()
    tab = eve.open_tab("/exams/{sat_by_four(eve)}")
    expect tab.texts(css(".stats dd")) == ["1", "3", "7.7 / 10", "9"]

    tab.click("Part by part")
    expect List.filled_by(4, at => tab.texts(css("li:nth-child({at + 1}) .bar > span")).join(", "))
      == [
        "1 Right, 2 Wrong",
        "1 Right, 2 Followed from a slip",
        "1 Right, 1 Followed from a slip, 1 Revealed",
        "2 Right, 1 Followed from a slip",
      ]
    expect tab.attribute(css(".bar .is-wrong"), "style")?.contains("flex-grow: 2") == true

    tab.click("Close exam")
    tab.click("Close it")
    expect tab.texts(css(".stats dd")) == ["0", "4", "6.5 / 10", "9"]
  })
}

test "an average of exactly 6.35 is shown as 6.4" with scenarios, test_tabs {
  play(() => {
    eve = examiner()
    id = new_open_exam(eve)
    for at in 0..20 {
      moves = if at < 7 { "right right reveal right" } else { "right right right reveal" }
      sit(joined("s{at}"), id, moves)
    }

    expect eve.open_tab("/exams/{id}").texts(css(".stats dd")) == ["0", "20", "6.4 / 10", "0"]
  })
}

test "an exam that nobody has started has no average" with scenarios, test_tabs {
  play(() => {
    eve = examiner()
    tab = eve.open_tab("/exams/{new_open_exam(eve)}")
    expect tab.texts(css(".stats dd")) == ["0", "0", "–", "0"]
    expect tab.is_visible("Nobody has started this exam.")
    tab.click("Part by part")
    expect tab.screen().contains("Once a paper is finished")
  })
}

test "the results can be downloaded" with scenarios, test_tabs {
  play(() => {
    eve = examiner()
    tab = eve.open_tab("/exams/{sat_by_four(eve)}")
    expect download_csv(tab) == [
      "Student,Email,Score,Out of,Part a,Part b,Part c,Part d",
      `"ann","ann@example.com","10","10","Right","Right","Right","Right"`,
      `"bo","bo@example.com","8","10","Wrong","Followed from a slip","Followed from a slip","Followed from a slip"`,
      `"cy","cy@example.com","5","10","Wrong","Followed from a slip","Revealed","Right"`,
      `"di","di@example.com","","10","","","",""`,
    ]
    expect tab.downloads()[0].body.starts_with("\u{feff}")
  })
}

test "a search narrows each CSV, and not the figures" with scenarios, test_tabs {
  play(() => {
    eve = examiner()
    class = new_class(eve, "ann bo cy")
    id = new_open_exam(eve, class)
    sit(joined("ann"), id, "right right right right")
    sit(joined("bo"), id, "slip follow follow follow")
    eve.send(Server.closing.close_now(id))

    tab = eve.open_tab("/exams/{id}")
    tab.type(css("input[type=search]"), "bo@")
    expect download_csv(tab) == [
      "Student,Email,Score,Out of,Part a,Part b,Part c,Part d",
      `"bo","bo@example.com","8","10","Wrong","Followed from a slip","Followed from a slip","Followed from a slip"`,
    ]
    expect tab.texts(css(".stats dt"))
      == ["Absent", "Still working", "Finished", "Average score", "Follow-through marks"]
    expect tab.texts(css(".stats dd")) == ["1", "0", "2", "9.0 / 10", "8"]

    tab.visit("/classes/{class}?section=mark_book")
    tab.type(css("input[type=search]"), "cy@")
    expect download_csv(tab) == [
      "Student,Email,The school trip (out of 10),Total,Out of",
      `"","cy@example.com","Absent","",""`,
    ]
  })
}

// ## Who is missing

fn attendance_at(owner: TestClient, id: Str) -> List<(Text, Attendance)> {
  owner.send(Server.results.list(id))
    .map(row => (copy row.student, row.attendance))
    .sorted_by(it => it.0)
}

test "a member with no paper is Not started and then Absent, whatever becomes of the class"
    with scenarios, test_tabs {
  play(() => {
    (eve, ann, bo, cy, di) = (examiner(), joined("ann"), joined("bo"), joined("cy"), joined("di"))
    class = new_class(eve, "ann bo cy")
    id = new_open_exam(eve, class)
    _ = eve.send(Server.closing.set_time(id, Edit.of(none, Clock.now() + 5m)))
    sit(ann, id, "right right right right")
    sit(bo, id, "right")
    eve.send(removing(class, "bo"))
    tab = eve.open_tab("/exams/{id}")
    expect tab.texts(css("tbody .badge")) == ["Not started"]
    expect tab.texts(css(".stats div:first-child dt")) == ["Not started"]
    expect tab.texts(css(".stats dd")) == ["1", "1", "1", "10.0 / 10", "0"]
    expect download_csv(tab)[3] == `"cy","cy@example.com","Not started","10","","","",""`

    bo.send(answering(id, 1, "{sheet_of(bo, id).numbers[0].value.numerator * 8 + 300}"))
    wait(5m)
    expect becomes_true(15s, () => tab.is_visible("Closed"))
    if each(false, true) {
      eve.send(removing(class, "cy"))
      eve.send(adding(class, "di"))
      eve.send(Server.closing.close_now(id))
      if each(false, true) { eve.send(deleting(eve, class)) }
      tab.reload()
    }

    expect tab.is_visible("For 9A")
      and tab.texts(css("tbody td:first-child")) == ["ann", "bo", "cy"]
    expect tab.texts(css("tbody b, tbody .badge")) == ["10 / 10", "3 / 10", "Absent"]
    expect tab.texts(css(".stats div:first-child dt")) == ["Absent"]
    expect tab.texts(css(".stats dd")) == ["1", "0", "2", "6.5 / 10", "0"]
    expect download_csv(tab)[1..] == [
      `"ann","ann@example.com","10","10","Right","Right","Right","Right"`,
      `"bo","bo@example.com","3","10","Right","Right","Not answered","Not answered"`,
      `"cy","cy@example.com","Absent","10","","","",""`,
    ]

    expect cy.open_tab("/papers/{id}").is_visible("This exam closed before you started it.")
    expect is_hidden_from(di, id)
    expect ann.send(Server.my_papers.get(id)).inside is :closed(report) and report.score == 10
    expect bo.send(Server.my_papers.get(id)).inside is :closed(report) and report.score == 3
  })
}

test "an exam that an admin closes keeps its list too" with scenarios {
  play(() => {
    ((eve, eve_id), admin) = (invited("eve", :examiner), signed_in("admin"))
    _ = (joined("ann"), joined("cy"))
    class = new_class(eve, "ann cy di")
    id = new_open_exam(eve, class)
    admin.send(Server.people.set_disabled(eve_id, true))
    expect admin.send(Server.people.list()).sum(person => person.exams_to_close) == 1
    admin.send(Server.closing.close_all_of(eve_id))
    admin.send(Server.people.set_disabled(eve_id, false))

    back = signed_in("eve")
    back.send(deleting(back, class))
    expect attendance_at(back, id) == [("", :absent), ("ann", :absent), ("cy", :absent)]

    // Di had no account then.
    expect joined("di").send(Server.my_papers.get(id)).inside is :missed
    expect attendance_at(back, id) == [("ann", :absent), ("cy", :absent), ("di", :absent)]
  })
}

test "a member who joined with capitals has one row, before and after she starts" with scenarios {
  play(() => {
    (eve, ann) = (examiner(), joined("Ann"))
    id = new_open_exam(eve, new_class(eve, "aNN"))
    expect attendance_at(eve, id) == [("Ann", :not_started)]
    sit(ann, id, "")
    expect attendance_at(eve, id) == [("Ann", :started)]
  })
}
