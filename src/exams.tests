import calls { Edit }
import sim
import tasks
import test_tabs { css }
import server/scenarios { becomes_true }
import ./closing
import ./drafts
import ./example { school_trip }
import ./main { play }
import ./helpers/examiners { new_open_exam }
import ./helpers/samples { plain_trip, squares, trip_for, two_widths }
import ./helpers/students { seated }
import ./helpers/users { examiner, joined, refusal }

test "a new examiner has no exams, and a student can't ask" with scenarios {
  play(() => {
    expect examiner().send(Server.exams.mine()).is_empty()
    expect joined("ann").send(Server.exams.mine()) fails e and e.kind is :forbidden
  })
}

test "an exam isn't opened if it isn't ready, or has changed since it was seen" with scenarios {
  play(() => {
    (eve, narrow) = (examiner(), trip_for("40", "41"))
    id = eve.send(Server.drafts.create(narrow))
    expect eve.send(Server.exams.open(id, Seen.of(narrow))) fails e
      and e.message.contains("just 2 sets")
    _ = eve.send(Server.drafts.update(id, Edit.of(narrow, school_trip)))
    expect eve.send(Server.exams.open(id, Seen.of(narrow))) fails e
      and e.code == "changed_elsewhere"
    expect eve.send(Server.closing.close_now(id)) fails e
      and e.message.contains("hasn't been opened")
  })
}

// The editor draws each id at random, so this takes a direct call.
test "an exam isn't opened if two of its starting numbers and parts share an id" with scenarios {
  play(() => {
    var trip = copy school_trip
    match each("part and number", "two numbers", "two parts") {
      "part and number" => (trip.parts[0].id, trip.parts[1].left) = (2, 2)
      "two numbers" => (trip.givens[3].id, trip.parts[2].right) = (3, 3)
      else => trip.parts[3].id = 11
    }

    eve = examiner()
    id = eve.send(Server.drafts.create(trip))
    expect refusal(eve, Server.exams.open(id, Seen.of(trip))).contains("have the same id")
  })
}

test "an exam isn't opened if a number varies that no part uses" with scenarios {
  play(() => {
    (eve, all_alike) = (examiner(), two_widths(("1", "99"), ("5", "5")))
    id = eve.send(Server.drafts.create(all_alike))
    expect refusal(eve, Server.exams.open(id, Seen.of(all_alike)))
      == "This exam isn't ready. “Length” can take several values, but no part uses it. Use it in a part, or give it one value."

    mended = two_widths(("7", "7"), ("1", "99"))
    _ = eve.send(Server.drafts.update(id, Edit.of(all_alike, mended)))
    expect refusal(eve, Server.exams.open(id, Seen.of(mended))) == ""
  })
}

test "an opened exam can't be edited, deleted or opened again" with scenarios {
  play(() => {
    eve = examiner()
    id = new_open_exam(eve, question: school_trip)
    if each(true, false) { eve.send(Server.closing.close_now(id)) }
    refusal = "no longer a draft"
    expect eve.post_call(Server.drafts.update(id, Edit.of(school_trip, trip_for("1", "99"))))
      .contains(refusal)
    expect eve.post_call(Server.drafts.delete(id, Seen.of(school_trip))).contains(refusal)
    expect eve.post_call(Server.exams.open(id, Seen.of(school_trip))).contains(refusal)
  })
}

// Opening draws its seed before its transaction begins, so an edit can come between the two.
test "of an opening and an edit that race, just one is saved" (_: sim.Seed) with scenarios {
  play(() => {
    (eve, edited) = (examiner(), plain_trip)
    id = eve.send(Server.drafts.create(school_trip))
    were_saved = simulate(only: [], () => tasks.map_index(2, at => {
      reply = if at == 0 {
        eve.post_call(Server.exams.open(id, Seen.of(school_trip)))
      } else {
        eve.post_call(Server.drafts.update(id, Edit.of(school_trip, edited)))
      }

      reply.status() == 200
    }))

    exam = eve.send(Server.exams.get(id))
    expect were_saved == [exam.stage is :open, exam.stage is :draft]
    expect exam.question == if exam.stage is :open { school_trip } else { edited }
  })
}

test "another examiner can't see, open or close an exam" with scenarios {
  play(() => {
    (eve, fay) = (examiner(), examiner("fay"))
    (draft, opened) = (eve.send(Server.drafts.create(school_trip)), new_open_exam(eve))
    expect fay.send(Server.exams.open(draft, Seen.of(school_trip))) fails e and e.kind is :not_found
    expect fay.send(Server.exams.get(opened)) fails e and e.kind is :not_found
    expect fay.send(Server.closing.close_now(opened)) fails e and e.kind is :not_found
  })
}

// ## Through the page

test "an examiner checks a draft, opens it and closes it" with scenarios, test_tabs {
  play(() => {
    tab = examiner().open_tab("/new")
    tab.click("Start from an example")
    tab.click("Save draft")
    expect tab.texts(css(".ranges span")) == [
      "40 to 60 in steps of 1",
      "6.5 to 12.5 euros in steps of 0.5",
      "300 to 480 euros in steps of 20",
      "150 euros",
    ]
    expect tab.texts(css(".parts .marks")) == ["2 marks", "1 mark", "3 marks", "4 marks"]
    expect tab.is_visible("(c) ÷ Pupils, to 2 decimal places")

    tab.click("Open to students")
    tab.click("Open it")
    expect tab.is_visible("Open") and not tab.is_visible("Edit")
    tab.click("Close exam")
    tab.click("Close it")
    tab.click("Exams")
    expect tab.texts(css("tbody td")) == ["The school trip", "Everyone", "Closed", "4", "10", "0"]
  })
}

test "an examiner is told how many students there's room for, and then how many sets are left"
    with scenarios, test_tabs {
  play(() => {
    eve = examiner()
    id = eve.send(Server.drafts.create(squares))
    tab = eve.open_tab("/exams/{id}")
    expect tab.is_visible("Room for about 30 students")
    tab.click("Open to students")
    tab.click("Open it")
    expect tab.is_visible("30 sets of numbers left")

    _ = seated("ann", new_open_exam(eve))
    for at in 0..29 { _ = seated("s{at}", id) }
    expect becomes_true(15s, () => tab.is_visible("1 set of numbers left"))
    _ = seated("last", id)
    expect becomes_true(15s, () => tab.is_visible("0 sets of numbers left"))

    tab.click("Close exam")
    tab.click("Close it")
    expect not tab.screen().contains("of numbers left")
  })
}

test "only the sets that work and that the search finds are counted" {
  expect sets_left(Exam { examiner_id: "eve", question: trip_for("-20", "20") }, 0) == 40
  expect sets_left(Exam { examiner_id: "eve", question: trip_for("1", "1000000000") }, 0) == 2_000
  expect sets_left(Exam { examiner_id: "eve", question: squares, stage: :open }, 31) == 0
}

test "an examiner copies an open exam, and deletes the copy" with scenarios, test_tabs {
  play(() => {
    eve = examiner()
    tab = eve.open_tab("/exams/{new_open_exam(eve)}")
    tab.click("More")
    tab.click("Make a copy")
    tab.type("Title", "The resit")
    tab.click("Save draft")
    expect eve.send(Server.exams.mine()).map(exam => exam.title) == ["The resit", "The school trip"]

    tab.click("More")
    tab.click("Delete draft")
    tab.click("Delete it")
    expect tab.address() == "/" and tab.texts(css(".row-link")) == ["The school trip"]
  })
}
