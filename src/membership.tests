import calls { Edit, Seen }
import sim
import tasks
import test_tabs { css, role }
import server/scenarios { becomes_true }
import ./classes
import ./closing
import ./drafts
import ./exams
import ./main { play }
import ./mark_book
import ./my_papers
import ./people
import ./results
import ./sitting
import ./helpers/examiners {
  adding, deleting, new_class, new_draft, new_open_exam, numbered, opening, removing,
}
import ./helpers/samples { anns_class, plain_trip, squares, state_with_due_exam, trip_for }
import ./helpers/students { is_hidden_from, seated, sheet_of, sit }
import ./helpers/users { examiner, invited, joined, joined_at, refusal, signed_in }

// ## Setting an exam

test "nobody else can set an exam for a class, even an admin" with scenarios {
  play(() => {
    class = new_class(examiner(), "ann")
    (other, _) = invited("fay", each(:examiner, :admin))
    id = other.send(Server.drafts.create(plain_trip))
    expect other.send(Server.drafts.set_class(id, Edit.of(none, some(class)))) fails e
      and e.kind is :not_found
  })
}

test "opening fixes the class, which has to be the one that was seen" with scenarios {
  play(() => {
    eve = examiner()
    class = new_class(eve, "ann")
    id = new_draft(eve, class)
    (to_everyone, back) = (Edit.of(some(copy class), none), Edit.of(none, some(copy class)))
    for_class = opening(eve, id)
    _ = eve.send(Server.drafts.set_class(id, to_everyone))
    expect eve.send(for_class) fails e and e.code == "changed_elsewhere"

    for_everyone = opening(eve, id)
    _ = eve.send(Server.drafts.set_class(id, back))
    expect eve.send(for_everyone) fails e and e.code == "changed_elsewhere"

    eve.send(for_class)
    expect eve.send(Server.drafts.set_class(id, to_everyone)) fails e
      and e.message.contains("no longer a draft")
  })
}

test "a class stays while a draft or an open exam is set for it, and a copy keeps it till then"
    with scenarios {
  play(() => {
    eve = examiner()
    class = new_class(eve, "ann")
    id = new_open_exam(eve, class)
    in_use = "This class can't be deleted while a draft or an open exam is set for it, as “The school trip” is."
    expect refusal(eve, deleting(eve, class)) == in_use

    eve.send(Server.closing.close_now(id))
    resit = eve.send(Server.exams.get(eve.send(Server.drafts.make_copy(id))))
    expect resit.class_name == "9A" and resit.stage is :draft
    expect refusal(eve, deleting(eve, class)) == in_use

    eve.send(Server.drafts.delete(resit.id, Seen.of(resit.question)))
    eve.send(deleting(eve, class))
    expect eve.send(Server.exams.get(eve.send(Server.drafts.make_copy(id)))).class_id is none
    expect examiner("fay").send(Server.drafts.make_copy(id)) fails e and e.kind is :not_found
  })
}

test "an examiner chooses a draft's class, and opening names it" with scenarios, test_tabs {
  play(() => {
    eve = examiner()
    class = new_class(eve, "ann")
    id = new_draft(eve, new_class(eve, "bo", name: "9B"))
    tab = eve.open_tab("/exams/{id}")
    tab.click("Choose class")
    tab.type("Set for", "Everyone")
    tab.click("Save")
    tab.click("Open to students")
    expect tab.is_visible("Open this exam for Everyone?")

    // Another screen changes it while this one is asking.
    _ = eve.send(Server.drafts.set_class(id, Edit.of(none, some(class))))
    expect becomes_true(15s, () => tab.screen().contains("For 9A"))
    tab.click("Open it")
    expect tab.screen().contains("Who this exam is for has changed.")

    tab.click("Choose class")
    tab.type("Set for", "9B")
    tab.click("Save")
    tab.click("Open to students")
    expect tab.is_visible("Open this exam for 9B?")
    tab.click("Open it")
    expect tab.is_visible("For 9B") and not tab.is_visible("Choose class")
    tab.click("Exams")
    expect tab.texts(css("tbody td")) == ["The school trip", "9B", "Open", "4", "10", "0"]
  })
}

test "Cancel closes a draft's dialogs, and saves no class or time" with scenarios, test_tabs {
  play(() => {
    eve = examiner()
    (class, _) = (new_class(eve, "ann"), new_class(eve, "bo", name: "9B"))
    id = new_draft(eve, class)
    tab = eve.open_tab("/exams/{id}")
    tab.click("Choose class")
    tab.type("Set for", "9B")
    tab.click("Cancel")
    expect tab.count(role(:dialog)) == 0 and tab.is_visible("For 9A")

    tab.click("Closing time")
    tab.type("Closes at", "2027-03-02T09:00")
    tab.click("Cancel")
    expect tab.count(role(:dialog)) == 0 and tab.count(css(".closing-note")) == 0
    draft = eve.send(Server.exams.get(id))
    expect draft.class_id == class and draft.closes_at is none
  })
}

// ## Sitting it

test "only its members see a class's exam, and a change to the class needs no reload"
    with scenarios, test_tabs {
  play(() => {
    (eve, ann, _, di) = (examiner(), joined("ann"), joined("bobby"), joined("di"))
    class = new_class(eve, "ann bobby cyril")
    id = new_open_exam(eve, class)
    (anns, dis) = (ann.open_tab("/"), di.open_tab("/"))
    expect anns.is_visible("Set by eve for 9A · 4 parts · 10 marks")
    expect dis.is_visible("There's nothing for you to sit right now.") and is_hidden_from(di, id)
    expect eve.send(Server.exams.get(id)).sets_left == 51

    cyril = joined("cyril").open_tab("/")
    cyril.click("The school trip")
    cyril.click("Start the exam")
    expect cyril.is_visible("0 of 4 done")

    anns.click("The school trip")
    eve.send(adding(class, "di"))
    expect becomes_true(15s, () => dis.is_visible("The school trip"))
    eve.send(removing(class, "ann"))
    expect becomes_true(15s, () => anns.screen().contains("There's no such exam"))
    expect not anns.received_text().contains(each("bobby", "cyril", "di@"))
  })
}

test "an examiner can't sit a class's exam, and only sees it as its own or as a member"
    with scenarios {
  play(() => {
    (eve, fay) = (examiner(), examiner("fay"))
    id = new_open_exam(eve, new_class(eve, "fay"))
    expect is_hidden_from(signed_in("admin"), id)
    for other in [eve, fay] {
      expect other.send(Server.my_papers.get(id)).inside is :not_for_you
      expect other.send(Server.sitting.start(id)) fails e and e.kind is :forbidden
    }
  })
}

test "a student in two classes sees the exams of both, and no third" with scenarios {
  play(() => {
    (eve, fay) = (examiner(), examiner("fay"))
    _ = new_open_exam(eve, new_class(eve, "ann"))
    _ = new_open_exam(eve, new_class(eve, "bo", name: "9B"))
    _ = new_open_exam(fay, new_class(fay, "ann bo", name: "Chess"))
    expect joined("ann").send(Server.my_papers.list()).map(row => row.cover.class_name else "")
      == ["Chess", "9A"]
  })
}

test "an accented domain's two spellings are one member" with scenarios {
  play(() => {
    eve = examiner()
    class = new_class(eve, "")
    eve.send(Server.classes.add_members(class, "uwe@schule-münchen.de, zoe@xn--cole-9oa.fr"))
    id = new_open_exam(eve, class)
    sit(joined_at("uwe@xn--schule-mnchen-3ob.de"), id, "right right right right")
    sit(joined_at("zoe@école.fr"), id, "right")
    eve.send(Server.classes.add_members(class, "UWE@xn--schule-mnchen-3ob.de, zoe@École.fr"))
    expect eve.send(Server.classes.get(class)).size == 2
    expect is_hidden_from(joined_at("uwe@schule-munchen.de"), id)

    eve.send(Server.closing.close_now(id))
    expect eve.send(Server.results.list(id))
        .map(row => (copy row.student, row.score))
        .sorted_by(it => it.0)
      == [("uwe", some(10)), ("zoe", some(2))]
    expect eve.send(Server.mark_book.get(class)).rows.map(row => (copy row.student, copy row.cells))
      == [("uwe", [:scored(10)]), ("zoe", [:scored(2)])]
  })
}

test "a student who starts just as she's removed has all of a paper or nothing" (_: sim.Seed)
    with scenarios {
  play(() => {
    (eve, bo) = (examiner(), joined("bo"))
    class = new_class(eve, "bo")
    id = new_open_exam(eve, class)
    racing = [(copy bo, Server.sitting.start(id)), (copy eve, removing(class, "bo"))]
    told = simulate(only: [], () => tasks.map_index(2, at => refusal(racing[at].0, racing[at].1)))
    expect told[1] == ""
    if told[0] == "" {
      sit(bo, id, "right right right right")
      expect eve.send(Server.results.list(id)).map(row => row.score) == [some(10)]
    } else {
      expect is_hidden_from(bo, id) and eve.send(Server.results.list(id)).is_empty()
    }
  })
}

// ## A set for each member

test "an exam doesn't open for an empty class, or one that's larger than its sets"
    with scenarios, test_tabs {
  play(() => {
    eve = examiner()
    class = new_class(eve, "")
    id = new_draft(eve, class, question: squares)
    tab = eve.open_tab("/exams/{id}")
    expect tab.texts(css(".alert")) == ["9A has no members yet."]
    expect refusal(eve, opening(eve, id)) == "This exam isn't ready. 9A has no members yet."

    eve.send(adding(class, numbered(31)))
    too_few = "9A has 31 members, but these ranges give only 30 sets of numbers."
    expect becomes_true(15s, () => tab.texts(css(".alert")) == [too_few])
    expect refusal(eve, opening(eve, id)) == "This exam isn't ready. {too_few}"

    narrow = new_draft(eve, class, question: trip_for("40", "59"))
    expect refusal(eve, opening(eve, narrow)).contains("31 members, but these ranges give only 20")

    eve.send(removing(class, "s30"))
    expect becomes_true(15s, () => tab.count(css(".alert")) == 0)
    eve.send(opening(eve, id))
  })
}

const squares_is_full = "Nobody was added, since “Squares” wouldn't have a set of numbers for each member who hasn't started."

test "a dealt set never comes back, and every member who is let in gets one" with scenarios {
  play(() => {
    eve = examiner()
    class = new_class(eve, "ann bo {numbered(28)}")
    (_, id) = (new_open_exam(eve, class), new_open_exam(eve, class, question: squares))
    ann = seated("ann", id)
    eve.send(removing(class, "ann"))
    expect refusal(eve, adding(class, "di")) == squares_is_full

    eve.send(removing(class, "bo"))
    eve.send(adding(class, "di"))
    eve.send(adding(class, "ann"))
    everyone = [ann, seated("di", id)] + List.filled_by(28, at => seated("s{at}", id))
    expect Set.of(everyone.map(student => sheet_of(student, id).numbers[0].value)).size == 30

    expect refusal(eve, adding(class, "bo")) == squares_is_full
    eve.send(Server.closing.close_now(id))
    eve.send(adding(class, "bo"))
  })
}

test "a disabled member keeps her set until she's removed" with scenarios {
  play(() => {
    (eve, (_, ann_id)) = (examiner(), invited("ann"))
    class = new_class(eve, "ann {numbered(29)}")
    _ = new_open_exam(eve, class, question: squares)
    eve.send(Server.people.set_disabled(ann_id, true))
    expect refusal(eve, adding(class, "di")) == squares_is_full
  })
}

test "of two pastes that race for the last set, just one is accepted" (_: sim.Seed) with scenarios {
  play(() => {
    eve = examiner()
    class = new_class(eve, numbered(29))
    _ = new_open_exam(eve, class, question: squares)
    racing = [adding(class, "ann"), adding(class, "bo")]
    told = simulate(only: [], () => tasks.map_index(2, at => refusal(eve, racing[at])))
    expect told.sorted() == ["", squares_is_full]
    expect eve.send(Server.classes.get(class)).size == 30
  })
}

test "of an opening and a paste that don't both fit, just one is saved" (_: sim.Seed)
    with scenarios {
  play(() => {
    eve = examiner()
    class = new_class(eve, numbered(30))
    racing = [opening(eve, new_draft(eve, class, question: squares)), adding(class, "ann")]
    told = simulate(only: [], () => tasks.map_index(2, at => refusal(eve, racing[at])))
    expect told.count(it => it == "") == 1
  })
}

// ## Closing

test "an exam's class has its new name until the exam closes, and then keeps it" with scenarios {
  play(() => {
    eve = examiner()
    class = new_class(eve, "ann")
    id = new_open_exam(eve, class)
    _ = eve.send(Server.classes.rename(class, Edit.of("9A", "9B")))
    eve.send(Server.closing.close_now(id))
    _ = eve.send(Server.classes.rename(class, Edit.of("9B", "10B")))
    eve.send(Server.closing.close_now(id))
    eve.send(deleting(eve, class))
    expect eve.send(Server.exams.mine())[0].class_name == "9B"
  })
}

test "a class that's changed after an exam's closing time leaves that exam's list as it was" {
  before = state_with_due_exam()
  var db = copy before, tx = saved_state.fake_tx("eve", Moment.epoch(), Role.examiner.rank())
  match each("add", "remove", "rename") {
    "add" => classes.add_members(edit db, edit tx, "9A", "bo@example.com")
    "remove" => classes.remove_member(edit db, edit tx, "9A", "ann@example.com")
    else => _ = classes.rename(edit db, edit tx, "9A", Edit.of("9A", "9B"))
  }

  saved_state.run_rules(before, db, edit tx)
  expect tx.broken_rule is none and db.exams_for("9A", :closed) == ["due"]
  expect db.class_of("due", db.exams.get("due") else never) == anns_class
  expect db.class_of("later", db.exams.get("later") else never) != anns_class
}
