import calls { ExportCall }
import sim
import tasks
import server/saved_state
import server/scenarios { TestClient, kill, start }
import ./account { joined, signed_in }
import ./classes { class_of, open_for, opening, removing }
import ./drafts { examiner }
import ./example { school_trip }
import ./exams { open_trip }
import ./main { play }
import ./people { invited }
import ./roles { Role }
import ./sitting { refusal, sit }
import ./state { Class }
import ./mark_book
import ./my_papers
import ./results

const not_closed = "Parts can only be credited once the exam has closed."

fn position(name: Char) -> Position { Int(name) - Int('a') }

fn crediting(id: Str, name: Char) -> ExportCall<()> {
  Server.credits.credit_part(id, position(name))
}

fn undoing(id: Str, name: Char) -> ExportCall<()> { Server.credits.undo(id, position(name)) }

data Trip {
  id: Text,
  class: Text,
  eve: TestClient,
  ann: TestClient,
  bo: TestClient,
  cy: TestClient,
}

// The parts are worth 2, 1, 3 and 4. Ann scores 10, Bo 7 and Cy 2, and Di doesn't start.
fn sat_trip() -> Trip {
  (eve, ann, bo, cy, _) = (examiner(), joined("ann"), joined("bo"), joined("cy"), joined("di"))
  class = class_of(eve, "ann bo cy di")
  id = open_for(eve, class)
  sit(ann, id, "right right right right")
  sit(bo, id, "right right slip follow", slip: 100)
  sit(cy, id, "right")
  cy.send(Server.sitting.hand_in(id))
  Trip { id, class, eve, ann, bo, cy }
}

fn closed_trip() -> Trip {
  trip = sat_trip()
  trip.eve.send(Server.closing.close_now(trip.id))
  trip
}

// In the order of the students' names, with a dash for no score.
fn scores(owner: TestClient, id: Str) -> Text {
  rows = owner.send(Server.results.list(id)).sorted_by(row => row.student)
  rows.map(row => row.score.map(score => "{score}") else "-").join(" ")
}

test "a part can't be credited, or that undone, until the exam has closed" with scenarios {
  play(() => {
    Trip { id, eve, .. } = sat_trip()
    expect refusal(eve, each(crediting(id, 'c'), undoing(id, 'c'))) == not_closed
    eve.send(Server.closing.close_now(id))
    expect scores(eve, id) == "10 7 2 -"
  })
}

test "credits add up, are undone singly, and outlast a restart, and repeats change nothing"
    with scenarios {
  play(() => {
    Trip { id, class, eve, cy, .. } = closed_trip()
    before = eve.send(Server.results.list(id))
    for _ in 0..2 {
      eve.send(crediting(id, 'c'))
      expect scores(eve, id) == "10 10 5 -"
    }

    kill()
    start([])
    expect scores(eve, id) == "10 10 5 -"

    eve.send(removing(class, "cy"))
    eve.send(crediting(id, 'd'))
    expect scores(eve, id) == "10 10 9 -"
    expect cy.send(Server.my_papers.list()).map(row => row.standing) == [:scored(9)]
    for _ in 0..2 {
      eve.send(undoing(id, 'c'))
      expect scores(eve, id) == "10 7 6 -"
    }

    eve.send(undoing(id, 'd'))
    expect eve.send(Server.results.list(id)) == before
  })
}

test "only its examiner credits a part or undoes that, and the part has to exist" with scenarios {
  play(() => {
    Trip { id, eve, bo, .. } = closed_trip()
    eve.send(crediting(id, 'c'))
    outsiders = [examiner("fay"), signed_in("admin")]
    for call in [crediting(id, 'a'), undoing(id, 'a'), crediting(id, 'd'), undoing(id, 'c')] {
      expect bo.send(call) fails e and e.kind is :forbidden
      for outsider in outsiders { expect outsider.send(call) fails e and e.kind is :not_found }
    }

    for call in [crediting(id, 'e'), undoing(id, 'e')] {
      expect refusal(eve, call) == "This exam has no part (e)."
    }

    expect scores(eve, id) == "10 10 5 -"
  })
}

test "an examiner who has been made a student can't credit their exam" with scenarios {
  play(() => {
    (eve, eve_id) = invited("eve", :examiner)
    id = open_trip(eve)
    eve.send(Server.closing.close_now(id))
    signed_in("admin").send(Server.people.set_role(eve_id, :student))
    expect eve.send(crediting(id, 'a')) fails e and e.kind is :forbidden
  })
}

test "two screens that credit parts at the same moment both count" (_: sim.Seed) with scenarios {
  set_time_limit(5m)
  play(() => {
    Trip { id, eve, .. } = closed_trip()
    racing = [(copy eve, crediting(id, 'b')), (signed_in("eve"), crediting(id, 'c'))]
    told = simulate(only: [], () => tasks.map_index(2, at => refusal(racing[at].0, racing[at].1)))
    expect told == ["", ""] and scores(eve, id) == "10 10 6 -"
  })
}

test "a copy has no credits" with scenarios {
  play(() => {
    Trip { id, eve, bo, .. } = closed_trip()
    eve.send(crediting(id, 'b'))
    eve.send(crediting(id, 'c'))
    again = eve.send(Server.drafts.make_copy(id))
    expect [crediting(again, 'c'), undoing(again, 'c')].all(
      call => refusal(eve, call) == not_closed
    )
    eve.send(opening(eve, again))
    sit(bo, again, "right right slip follow", slip: 100)
    eve.send(Server.closing.close_now(again))
    expect scores(eve, again) == "- 7 - -" and scores(eve, id) == "10 10 6 -"
    expect eve.send(Server.exams.get(again)).credited.is_empty()
  })
}

test "a credit reaches a paper that was left blank, but not a part that was revealed"
    with scenarios {
  play(() => {
    eve = examiner()
    id = open_trip(eve)
    sit(joined("ann"), id, "")
    sit(joined("bo"), id, "right right reveal right")
    eve.send(Server.closing.close_now(id))
    eve.send(crediting(id, 'c'))
    expect scores(eve, id) == "3 7"
  })
}

// There's no job here, as if it were running late.
test "a part can be credited from the closing time on, and the exam then closes with its list" {
  var before = State {}
  class = Class { examiner_id: "eve", name: "9A", members: ["ann@example.com"] }
  before.classes.insert("9A", class)
  exam = Exam { examiner_id: "eve", question: school_trip, stage: :open, class_id: "9A" }
  before.exams.insert("due", Exam { ..exam, closes_at: Moment.epoch() })
  before.exams.insert("later", Exam { ..exam, closes_at: Moment.epoch() + 1ms })

  var db = copy before, tx = saved_state.fake_tx("eve", Moment.epoch(), Role.examiner.rank())
  expect credit_part(edit db, edit tx, "later", 2) fails calls.CallError(e)
    and e.message == not_closed
  credit_part(edit db, edit tx, "due", 2)
  saved_state.run_rules(before, db, edit tx)
  expect tx.broken_rule is none and db.closed_lists.get("due") == class
  expect db.exams.get("due") is some(saved) and saved.stage is :closed and saved.credited == [2]
}
