import test_tabs { css, role }
import server/scenarios
import ../share/question { Question }
import ./closing
import ./drafts
import ./main { play }
import ./people
import ./helpers/examiners { new_open_exam }
import ./helpers/samples { plain_trip, trip_for }
import ./helpers/students { give_up, lock_in, number_advice, pupils_shown, seated, sit }
import ./helpers/users { examiner, invited, joined, signed_in }

test "a student answers one part, reveals the next, and carries on" with scenarios, test_tabs {
  play(() => {
    tab = joined("ann").open_tab("/papers/{new_open_exam(examiner())}")
    expect tab.is_visible("Set by eve · 4 parts · 10 marks")
    tab.click("Start the exam")
    pupils = pupils_shown(tab)
    expect tab.texts(css(".starting-numbers dt"))
      == ["Pupils", "Ticket price", "Coach hire", "Grant"]
    expect tab.texts(css(".starting-numbers dd"))
      == ["{pupils}", "8 euros", "300 euros", "150 euros"]
    expect tab.texts(css(".marks")) == ["2 marks", "1 mark", "3 marks", "4 marks"]

    lock_in(tab, "a", "20/6")
    tab.click("I'm stuck")
    tab.click("Keep trying")
    expect tab.is_visible("1 of 4 done")
    give_up(tab)
    expect tab.is_focused("Your answer to (c)") and tab.count(css("form")) == 1
    tab.reload()
    expect tab.is_visible("2 of 4 done")
    expect tab.texts(css(".entry")) == [
      "You wrote 10/3 euros (about 3.333)",
      "You gave up the marks to see {pupils * 8 + 300} euros",
    ]
  })
}

test "before she starts, she's told where a slip can cost twice" with scenarios, test_tabs {
  play(() => {
    tab = joined("ann").open_tab("/papers/{new_open_exam(examiner())}")
    expect tab.has_text(
      css(".instructions"),
      "if your own answers leave a part impossible to work out or write, only its true value earns the marks.",
    )
    expect not tab.is_visible("A slip only costs you once")
  })
}

test "an answer that's unreadable or unrounded is handed back" with scenarios, test_tabs {
  play(() => {
    id = new_open_exam(examiner())
    tab = seated("ann", id).open_tab("/papers/{id}")
    lock_in(tab, "a", "1,250")
    expect tab.screen().contains("with no commas") and tab.is_visible("0 of 4 done")

    expect tab.has_text(css("form"), "Give the exact value.")
    for part in ["a", "b", "c"] { lock_in(tab, part, "1") }
    expect tab.has_text(css("form"), "Round to 2 decimal places")
    lock_in(tab, "d", "12.543")
    expect tab.is_visible("Round your answer to 2 decimal places.")
    expect tab.value("Your answer to (d)") == "12.543"
  })
}

test "an unreadable answer is refused in one sentence, and the part is still hers"
    with scenarios, test_tabs {
  play(() => {
    id = new_open_exam(examiner())
    tab = seated("ann", id).open_tab("/papers/{id}")
    for answer in ["1,234", "1 1/2", "€5"] {
      lock_in(tab, "a", answer)
      expect tab.texts(role(:alert)) == [number_advice] and tab.is_visible("0 of 4 done")
    }

    lock_in(tab, "a", "1234")
    expect tab.is_visible("1 of 4 done")
  })
}

test "the formulas are only sent if the examiner shows them" with scenarios, test_tabs {
  play(() => {
    shows_formulas = each(true, false)
    id = new_open_exam(examiner(), question: Question { ..plain_trip, shows_formulas })
    tab = seated("ann", id).open_tab("/papers/{id}")
    expect tab.is_visible("(a) + Coach hire") == shows_formulas
    expect tab.received_text().contains("(a) + Coach hire") == shows_formulas
  })
}

test "each student who sits an exam has different numbers" with scenarios, test_tabs {
  play(() => {
    id = new_open_exam(examiner(), question: trip_for("40", "69"))
    pupils = List.filled_by(8, at => pupils_shown(seated("s{at}", id).open_tab("/papers/{id}")))
    expect Set.of(pupils).size == 8 and pupils.all(count => 40 <= count <= 69)
  })
}

test "an examiner and a latecomer are told why they can't start" with scenarios, test_tabs {
  play(() => {
    eve = examiner()
    id = new_open_exam(eve)
    expect eve.open_tab("/papers/{id}").screen().contains("You can't sit it yourself.")
    eve.send(Server.closing.close_now(id))
    expect joined("ann")
      .open_tab("/papers/{id}")
      .is_visible("This exam closed before you started it.")
  })
}

test "a student's list has what she can sit, and her own scores" with scenarios, test_tabs {
  play(() => {
    (eve, ann) = (examiner(), joined("ann"))
    tab = ann.open_tab("/")
    expect tab.is_visible("There's nothing for you to sit right now.")

    [done, begun, fresh, missed] = ["Done", "Begun", "Fresh", "Missed"].map(title => {
      new_open_exam(eve, question: Question { ..plain_trip, title })
    }) else never

    _ = eve.send(Server.drafts.create(plain_trip))
    eve.send(Server.closing.close_now(missed))
    sit(joined("bo"), fresh, "right right right right")
    sit(ann, done, "slip follow follow reveal")
    sit(ann, begun, "right")

    tab.reload()
    expect tab.texts(css(`[aria-label="To sit"] h3`)) == ["Fresh", "Begun"]
    expect tab.texts(css(`[aria-label="Marked"] h3`)) == ["Done"]
    expect tab.texts(css(".standing")) == ["Not started", "1 of 4 done", "4 out of 10"]
  })
}

test "a student who is made an examiner keeps her paper, though it's no longer listed"
    with scenarios, test_tabs {
  play(() => {
    (eve, (ann, ann_id)) = (examiner(), invited("ann"))
    id = new_open_exam(eve)
    sit(ann, id, "slip follow follow follow")
    signed_in("admin").send(Server.people.set_role(ann_id, :examiner))

    tab = ann.open_tab("/")
    expect tab.is_visible("New exam") and not tab.screen().contains("The school trip")
    tab.visit("/papers/{id}")
    expect tab.is_visible("8 out of 10")
    expect eve.open_tab("/exams/{id}").texts(css("tbody b")) == ["8 / 10"]
  })
}
