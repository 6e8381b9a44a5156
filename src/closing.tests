import calls { Seen }
import sim
import tasks
import test_tabs { css }
import server/scenarios { TestClient, becomes_true, kill, start, wait }
import ./drafts
import ./example { school_trip }
import ./exams
import ./main { play }
import ./my_papers
import ./people
import ./results
import ./sitting
import ./helpers/examiners { new_open_exam }
import ./helpers/students { answering, sit }
import ./helpers/users { examiner, invited, joined, refusal, signed_in }

test "an exam closes by itself, and an unfinished paper is then marked" with scenarios, test_tabs {
  play(() => {
    (eve, ann) = (examiner(), joined("ann"))
    id = new_open_exam(eve)
    sit(ann, id, "right")
    office = eve.open_tab("/exams/{id}")
    office.click("Closing time")
    office.type("Closes at", "2027-03-01T08:00")
    office.click("Save")
    expect office.is_visible("That time has already passed.")
    office.type("Closes at", "2027-03-01T09:05")
    office.click("Save")

    desk = ann.open_tab("/papers/{id}")
    expect desk.has_text(css(".closing-note"), "Closes Mar 1, 2027, 9:05")
    wait(4m)
    expect desk.is_visible("1 of 4 done")
    wait(1m)
    expect becomes_true(15s, () => desk.is_visible("2 out of 10") and office.is_visible("Closed"))
    expect refusal(ann, answering(id, 1, "5")) == "This exam has closed."
  })
}

test "a closing time that passes while the server is down still counts" with scenarios {
  play(() => {
    (eve, ann) = (examiner(), joined("ann"))
    id = new_open_exam(eve)
    sit(ann, id, "right")
    closes_at = eve.send(Server.closing.set_time(id, Edit.of(none, Clock.now() + 1h)))
    kill()
    wait(2h)
    start([])
    expect refusal(ann, answering(id, 1, "5")) == "This exam has closed."
    expect eve.send(Server.closing.set_time(id, Edit.of(closes_at, none))) fails e
      and e.message == "This exam has already closed."
    expect becomes_true(15s, () => eve.send(Server.results.list(id))[0].score == 2)
  })
}

test "only its examiner can take away an exam's closing time" with scenarios {
  play(() => {
    eve = examiner()
    id = new_open_exam(eve)
    closes_at = eve.send(Server.closing.set_time(id, Edit.of(none, Clock.now() + 1h)))
    clearing = Server.closing.set_time(id, Edit.of(closes_at, none))
    expect examiner("fay").send(clearing) fails e and e.kind is :not_found
    _ = eve.send(clearing)
    wait(2h)
    expect refusal(joined("ann"), Server.sitting.start(id)) == ""
  })
}

test "a draft whose closing time has passed isn't opened, or closed" with scenarios {
  play(() => {
    eve = examiner()
    id = eve.send(Server.drafts.create(school_trip))
    _ = eve.send(Server.closing.set_time(id, Edit.of(none, Clock.now() + 1h)))
    wait(2h)
    expect refusal(eve, Server.exams.open(id, Seen.of(school_trip)))
      .contains("closing time has passed")
  })
}

// ## An examiner who has left

fn leave(admin: TestClient, id: Str, how: Str) {
  admin.send(
    if how == "disabled" {
      Server.people.set_disabled(id, true)
    } else {
      Server.people.set_role(id, :student)
    }
  )
}

test "an admin closes the exams of an examiner who is disabled or a student, and sees none of them"
    with scenarios, test_tabs {
  play(() => {
    ((eve, eve_id), (ann, ann_id)) = (invited("eve", :examiner), invited("ann"))
    (admin, fay) = (signed_in("admin"), examiner("fay"))
    eve.send(Server.closing.close_now(new_open_exam(eve)))
    (first, second, fays) = (new_open_exam(eve), new_open_exam(eve), new_open_exam(fay))
    draft = eve.send(Server.drafts.create(school_trip))
    sit(ann, first, "right")
    sit(ann, second, "right right right right")
    desk = ann.open_tab("/papers/{second}")

    closing_hers = Server.closing.close_all_of(eve_id)
    expect admin.send(closing_hers) fails e and e.kind is :forbidden
    expect admin.send(Server.people.list()).all(person => person.exams_to_close == 0)

    leave(admin, eve_id, each("disabled", "student"))
    expect fay.send(closing_hers) fails e and e.kind is :forbidden
    expect ann.send(closing_hers) fails e and e.kind is :forbidden
    expect fay.send(Server.people.list()).all(person => person.exams_to_close == 0)

    office = admin.open_tab("/people")
    expect office.texts(css(".badge.warning")) == ["2 open exams"]
    office.click("Change eve@example.com")
    office.click("Close their open exams")
    expect office.is_visible("Close eve's 2 open exams?")
    office.click("Cancel")
    expect ann.send(Server.my_papers.get(first)).inside is :unfinished(_)
    office.click("Change eve@example.com")
    office.click("Close their open exams")
    office.click("Close exams")
    expect office.count(css(".badge.warning")) == 0
    expect not office.received_text().contains("The school trip")

    expect becomes_true(15s, () => desk.count(css(".true-working")) == 4)
    expect ann.send(Server.my_papers.get(first)).inside is :closed(report) and report.score == 2
    expect fay.send(Server.exams.get(fays)).stage is :open
    expect admin.send(Server.exams.get(first)) fails e and e.kind is :not_found
    expect admin.send(Server.results.list(first)) fails e and e.kind is :not_found
    expect admin.send(Server.results.marked_paper(first, ann_id)) fails e and e.kind is :not_found

    admin.send(Server.people.set_disabled(eve_id, false))
    admin.send(Server.people.set_role(eve_id, :examiner))
    expect signed_in("eve").send(Server.drafts.get(draft)) == school_trip
  })
}

test "a closing that races an examiner's return counts just if the admin is told so" (_: sim.Seed)
    with scenarios {
  play(() => {
    ((eve, eve_id), admin) = (invited("eve", :examiner), signed_in("admin"))
    id = new_open_exam(eve)
    leave(admin, eve_id, "student")
    racing = [Server.closing.close_all_of(eve_id), Server.people.set_role(eve_id, :examiner)]
    statuses =
      simulate(only: [], () => tasks.map_index(2, at => admin.post_call(racing[at]).status()))
    is_closed = eve.send(Server.exams.get(id)).stage is :closed
    expect statuses == [if is_closed { 200 } else { 403 }, 200]
    expect admin.send(racing[0]) fails e and e.kind is :forbidden
  })
}
