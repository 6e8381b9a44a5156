import calls
import sim
import tasks
import test_tabs { css }
import server/members
import server/saved_state
import server/scenarios { TestClient, anonymous, becomes_true, wait }
import ../share/dealing { Deal }
import ./closing
import ./drafts
import ./example { school_trip }
import ./main { play }
import ./my_papers
import ./people
import ./results
import ./sheet { Progress }
import ./state { database }
import ./helpers/examiners { new_open_exam }
import ./helpers/samples { number, squares, trip_for, two_widths }
import ./helpers/students { answering, give_up, lock_in, seated, sheet_of }
import ./helpers/users { examiner, invited, joined, refusal, signed_in }

test "parts are done in order, and each only once" with scenarios {
  play(() => {
    id = new_open_exam(examiner())
    ann = seated("ann", id)
    expect refusal(ann, answering(id, 1, "5")) == "Do part (a) first."
    expect refusal(ann, Server.sitting.reveal_part(id, 3)) == "Do part (a) first."
    expect refusal(ann, answering(id, 4, "5")) == "This exam has no part (e)."

    ann.send(answering(id, 0, "5"))
    ann.send(Server.sitting.reveal_part(id, 1))
    ann.send(Server.sitting.start(id))
    expect refusal(ann, answering(id, 0, "6")).contains("already answered part (a)")
    expect refusal(ann, Server.sitting.reveal_part(id, 0)).contains("already answered part (a)")
    expect refusal(ann, answering(id, 1, "6")).contains("already revealed part (b)")
  })
}

test "nothing is added once a paper is handed in, or its exam is closed" with scenarios {
  play(() => {
    eve = examiner()
    id = new_open_exam(eve)
    (ann, bo) = (seated("ann", id), seated("bo", id))
    call = each(answering(id, 0, "5"), Server.sitting.reveal_part(id, 0))
    ann.send(Server.sitting.hand_in(id))
    expect refusal(ann, call) == "You've already handed in this paper."

    eve.send(Server.closing.close_now(id))
    expect refusal(bo, call) == "This exam has closed."
    expect refusal(bo, Server.sitting.hand_in(id)) == "This exam has closed."
    expect refusal(joined("cy"), Server.sitting.start(id)) == "This exam has closed."
  })
}

test "only a student starts a paper, and not for a draft or an exam that they wrote"
    with scenarios {
  play(() => {
    ((eve, eve_id), ann) = (invited("eve", :examiner), joined("ann"))
    (id, draft) = (new_open_exam(eve), eve.send(Server.drafts.create(school_trip)))
    expect ann.send(Server.sitting.start(draft)) fails e and e.kind is :not_found
    expect refusal(ann, answering(id, 0, "5")) == "You haven't started this exam."
    expect anonymous().send(Server.sitting.start(id)) fails e and e.kind is :signed_out
    expect examiner("fay").send(Server.sitting.start(id)) fails e and e.kind is :forbidden

    signed_in("admin").send(Server.people.set_role(eve_id, :student))
    expect eve.send(Server.sitting.start(id)) fails e and e.kind is :forbidden
  })
}

const none_left = "This exam has no sets of numbers left. Please ask your examiner."

test "the 31st student to start an exam with 30 sets is refused" with scenarios, test_tabs {
  play(() => {
    id = new_open_exam(examiner(), question: squares)
    for at in 0..30 { _ = seated("s{at}", id) }
    late = joined("late")
    expect refusal(late, Server.sitting.start(id)) == none_left
    expect late.send(Server.my_papers.get(id)).inside is :ready

    tab = late.open_tab("/papers/{id}")
    tab.click("Start the exam")
    expect tab.screen().contains(none_left)
  })
}

fn tx_of_new_student(name: Str) -> Tx {
  var signing_up = saved_state.fake_tx("", Moment.epoch())
  added =
    members.add_account(edit signing_up, "{name}@example.com", members.no_password(), database)
  var tx = saved_state.fake_tx(added.to_member().id, Moment.epoch())
  tx.members = signing_up.members
  tx
}

// Earlier releases began again at the first set.
test "students who already share a set carry on, and nobody else starts" {
  var db = State {}
  db.exams.insert("old", Exam { examiner_id: "eve", question: squares, stage: :open, seed: 7 })
  sets = dealing.deals(squares, 7, 30)
  for seat in 0..31 {
    Deal { numbers, true_values } = copy sets[seat % 30]
    dealt = Paper { student_email: "", numbers, true_values, started_at: Moment.epoch() }
    db.papers.put(("old", "s{seat}"), Private("s{seat}", dealt))
  }

  for seat in 0..31 {
    before = copy db
    var tx = saved_state.fake_tx("s{seat}", Moment.epoch())
    start(edit db, edit tx, "old")
    answer(edit db, edit tx, "old", 0, sets[seat % 30].true_values[0])
    saved_state.run_rules(before, db, edit tx)
    own = started_paper(db, tx, "old")
    expect tx.broken_rule is none and own.numbers == sets[seat % 30].numbers
    expect marking.score(squares, own, []) == 1
  }

  var late = tx_of_new_student("late")
  expect start(edit db, edit late, "old") fails calls.CallError(e) and e.message == none_left
}

test "an exam that's already open can be started, though only an unused number varies" {
  var db = State {}, tx = tx_of_new_student("ann")
  question = two_widths(("1", "99"), ("5", "5"))
  db.exams.insert("old", Exam { examiner_id: "eve", question, stage: :open, seed: 7 })
  before = copy db
  start(edit db, edit tx, "old")
  saved_state.run_rules(before, db, edit tx)
  expect tx.broken_rule is none and started_paper(db, tx, "old").true_values == [number("10")]
}

// ## Two screens, races and failures

fn progress_of(student: TestClient, id: Str) -> List<Progress> {
  sheet_of(student, id).parts.map(part => part.progress)
}

test "a value that's revealed on one screen earns nothing from another" with scenarios, test_tabs {
  play(() => {
    id = new_open_exam(examiner())
    ann = seated("ann", id)
    (laptop, phone) = (ann.open_tab("/papers/{id}"), ann.open_tab("/papers/{id}", browser: "phone"))
    phone.set_network(:offline)
    give_up(laptop)
    lock_in(phone, "a", laptop.texts(css(".entry b"))[0])
    phone.set_network(:ok)
    expect becomes_true(30s, () => {
      phone.screen().contains("You've already revealed part (a), so it can't earn marks.")
    })

    laptop.click("Hand in early")
    laptop.click("Hand in")
    expect laptop.is_visible("0 out of 10")
    expect laptop.texts(css(".verdict"))[..2] == ["Revealed", "Not answered"]
  })
}

test "a reveal that's confirmed too late doesn't fall on the next part" with scenarios, test_tabs {
  play(() => {
    id = new_open_exam(examiner())
    ann = seated("ann", id)
    phone = ann.open_tab("/papers/{id}")
    phone.click("I'm stuck")
    is_behind = each(true, false)
    if is_behind { phone.set_network(:offline) }
    ann.send(answering(id, 0, "5"))
    if is_behind {
      phone.click("Reveal it")
      phone.set_network(:ok)
    }

    // A screen that has kept up takes its question back.
    wait(30s)
    expect not phone.is_visible("Reveal it")
    expect progress_of(ann, id) == [:answered(number("5")), :next, :later, :later]
  })
}

// A scene is long, so one simulation tries few orders. A seed has each race run in some 200.
test "of answers and reveals that race for one part, just one is saved" (_: sim.Seed)
    with scenarios {
  play(() => {
    id = new_open_exam(examiner())
    ann = seated("ann", id)
    racing = [answering(id, 0, "0"), answering(id, 0, "1"), Server.sitting.reveal_part(id, 0)]
    replies = simulate(only: [], () => tasks.map_index(3, at => ann.post_call(racing[at]).status()))
    expect replies.count(status => status == 200) == 1

    [first, :next, ..] = progress_of(ann, id) else panic("she isn't on part (b)")
    expect replies.find(200) == if first is :answered(value) { value.numerator } else { 2 }
  })
}

test "students who start at the same moment get different numbers" (_: sim.Seed) with scenarios {
  play(() => {
    id = new_open_exam(examiner(), question: trip_for("40", "69"))
    students = ["ann", "bo", "cy", "di", "ed"].map(name => joined(name))
    _ = simulate(
      only: [],
      () => tasks.map_index(5, at => students[at].post_call(Server.sitting.start(id))),
    )
    expect Set.of(students.map(student => sheet_of(student, id).numbers[0].value)).size == 5
  })
}

test "of two students who race for the last set, just one gets it" (_: sim.Seed) with scenarios {
  set_time_limit(5m)
  play(() => {
    id = new_open_exam(examiner(), question: squares)
    var students = List.filled_by(29, at => seated("s{at}", id))
    first_sheet = sheet_of(students[0], id)
    racing = [joined("ann"), joined("bo")]
    told = simulate(
      only: [],
      () => tasks.map_index(2, at => refusal(racing[at], Server.sitting.start(id))),
    )
    expect told.sorted() == ["", none_left]

    (winner, loser) = if told[0] == "" { (0, 1) } else { (1, 0) }
    expect racing[loser].send(Server.my_papers.get(id)).inside is :ready
    students.push(racing[winner])
    expect Set.of(students.map(student => sheet_of(student, id).numbers[0].value)).size == 30

    second_screen = signed_in("s0")
    second_screen.send(Server.sitting.start(id))
    expect sheet_of(second_screen, id) == first_sheet
  })
}

test "a second start that races an answer doesn't wipe it" (_: sim.Seed) with scenarios {
  play(() => {
    id = new_open_exam(examiner())
    ann = joined("ann")
    statuses = simulate(only: [], () => tasks.map_index(2, at => {
      expect ann.post_call(Server.sitting.start(id)).status() == 200
      ann.post_call(if at == 0 { answering(id, 0, "5") } else { Server.sitting.reveal_part(id, 0) })
        .status()
    }))

    expect statuses.sorted() == [200, 400]

    [first, :next, ..] = progress_of(ann, id) else panic("she isn't on part (b)")
    expect (first is :answered(_)) == (statuses[0] == 200)
  })
}

test "an answer that races the end of her paper counts just if she's told so" (_: sim.Seed)
    with scenarios {
  play(() => {
    eve = examiner()
    id = new_open_exam(eve)
    ann = seated("ann", id)
    tickets = sheet_of(ann, id).numbers[0].value.numerator * 8
    racing = [
      (copy ann, answering(id, 0, "{tickets}")),
      (copy ann, Server.sitting.hand_in(id)),
      (copy eve, Server.closing.close_now(id)),
    ]

    told = simulate(only: [], () => tasks.map_index(3, at => refusal(racing[at].0, racing[at].1)))
    expect told[0] is "" | "This exam has closed." | "You've already handed in this paper."
    expect told[1] is "" | "This exam has closed." and told[2] == ""
    expect eve.send(Server.results.list(id))[0].score == if told[0] == "" { 2 } else { 0 }
  })
}

test "an answer is saved once, whatever the network does" with scenarios, test_tabs {
  play(() => {
    id = new_open_exam(examiner())
    ann = seated("ann", id)
    tab = ann.open_tab("/papers/{id}")
    tab.set_network(each(:lost_request(1), :lost_reply(1), :repeat(5s)))
    lock_in(tab, "a", "5")
    wait(45s)
    expect progress_of(ann, id) == [:answered(number("5")), :next, :later, :later]
    expect tab.value("Your answer to (b)") == "" and not tab.screen().contains("already")
  })
}

test "a paper and its reveals last through a crash" with scenarios {
  play(() => {
    id = new_open_exam(examiner())
    ann = seated("ann", id)
    ann.send(answering(id, 0, "-22/7"))
    same_call = ann.with_header("idempotency-key", "reveal-b")
    _ = simulate(() => same_call.post_call(Server.sitting.reveal_part(id, 1)))
    same_call.send(Server.sitting.reveal_part(id, 1))
    seen = sheet_of(ann, id)

    scenarios.kill()
    scenarios.start([])
    expect sheet_of(ann, id) == seen and seen.parts[0].progress == :answered(number("-22/7"))
    expect refusal(ann, answering(id, 1, "5")).contains("already revealed part (b)")
  })
}
