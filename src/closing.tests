import calls { Seen }
import test_tabs { css }
import server/scenarios { becomes_true, kill, start, wait }
import ./example { school_trip }
import ./account { joined }
import ./drafts { examiner }
import ./exams { open_trip }
import ./main { play }
import ./results
import ./sitting { answering, refusal, sit }

test "an exam closes by itself, and an unfinished paper is then marked" with scenarios, test_tabs {
  play(() => {
    (eve, ann) = (examiner(), joined("ann"))
    id = open_trip(eve)
    sit(ann, id, "right")
    office = eve.open_tab("/exams/{id}")
    office.click("Closing time")
    office.type("Closes at", "2027-03-01T08:00")
    office.click("Save")
    expect office.is_visible("That time has already passed.")
    office.type("Closes at", "2027-03-01T09:05")
    office.click("Save")

    desk = ann.open_tab("/papers/{id}")
    expect desk.has_text(css(".closing-note"), "Closes Mar 1, 2027, 9:05")
    wait(4m)
    expect desk.is_visible("1 of 4 done")
    wait(1m)
    expect becomes_true(15s, () => desk.is_visible("2 out of 10") and office.is_visible("Closed"))
    expect refusal(ann, answering(id, 1, "5")) == "This exam has closed."
  })
}

test "a closing time that passes while the server is down still counts" with scenarios {
  play(() => {
    (eve, ann) = (examiner(), joined("ann"))
    id = open_trip(eve)
    sit(ann, id, "right")
    closes_at = eve.send(Server.closing.set_time(id, Edit.of(none, Clock.now() + 1h)))
    kill()
    wait(2h)
    start([])
    expect refusal(ann, answering(id, 1, "5")) == "This exam has closed."
    expect eve.send(Server.closing.set_time(id, Edit.of(closes_at, none))) fails e
      and e.message == "This exam has already closed."
    expect becomes_true(15s, () => eve.send(Server.results.list(id))[0].score == 2)
  })
}

test "only its examiner can take away an exam's closing time" with scenarios {
  play(() => {
    eve = examiner()
    id = open_trip(eve)
    closes_at = eve.send(Server.closing.set_time(id, Edit.of(none, Clock.now() + 1h)))
    clearing = Server.closing.set_time(id, Edit.of(closes_at, none))
    expect examiner("fay").send(clearing) fails e and e.kind is :not_found
    _ = eve.send(clearing)
    wait(2h)
    expect refusal(joined("ann"), Server.sitting.start(id)) == ""
  })
}

test "a draft whose closing time has passed isn't opened, or closed" with scenarios {
  play(() => {
    eve = examiner()
    id = eve.send(Server.drafts.create(school_trip))
    _ = eve.send(Server.closing.set_time(id, Edit.of(none, Clock.now() + 1h)))
    wait(2h)
    expect refusal(eve, Server.exams.open(id, Seen.of(school_trip)))
      .contains("closing time has passed")
  })
}
