import calls { Edit }
import test_tabs { BrowserTab, css }
import server/scenarios { TestClient, becomes_true, wait }
import ./closing
import ./example { school_trip }
import ./main { play }
import ./results
import ./helpers/examiners { close_while_watching, new_open_exam }
import ./helpers/samples { paper_with, plain_trip, trip_for }
import ./helpers/students { give_up, lock_in, pupils_shown, seated, sheet_of }
import ./helpers/users { examiner }

// Such an exam can't be opened now, but one may have been.
test "a part builds on what it's marked from, even if a starting number has a part's id" {
  var trip = copy school_trip
  (trip.parts[0].id, trip.parts[1].left) = (2, 2)
  report = Report(trip, paper_with("400 308", trip), [])
  expect report.parts[1].true_working == "8 + 300 = 308" and report.parts[1].verdict is :right
  expect report.parts.map(part => part.builds_on) == [[], [], [1], [2]]
}

test "a report says that a credit raised a part only where it did" {
  report = Report(school_trip, paper_with("410 710 ?"), [0, 1, 2, 3])
  expect report.parts.map(part => (part.verdict, part.earned, part.is_raised))
    == [(:wrong, 2, true), (:followed, 1, false), (:revealed, 0, false), (:unanswered, 4, true)]
  expect (report.score, report.out_of) == (7, 10)
}

// ## While the exam is open

const working_note = "The working will appear here when the exam closes."

// Students start until one is dealt 50 pupils. Her true values are 400, 700, 550 and 11.
fn seated_with_50_pupils(id: Str) -> TestClient {
  for at in 0..30 {
    student = seated("s{at}", id)
    if sheet_of(student, id).numbers[0].value.numerator == 50 { return student }
  }

  panic("nobody was dealt 50 pupils")
}

// Whether it has reached her browser, other than in a longer number, an id or the style sheet.
fn was_sent(tab: BrowserTab, number: Str) -> Bool {
  received = tab.received_text().replace("font-weight: ", "font-weight:")
  received.replace(`"`, " ").replace(",", " ").words().list().has(number)
}

test "a finished student sees her marks at once, and the working when the exam closes"
    with scenarios, test_tabs {
  play(() => {
    eve = examiner()
    id = new_open_exam(eve, question: trip_for("31", "60"))
    tab = seated_with_50_pupils(id).open_tab("/papers/{id}")
    _ = eve.send(Server.closing.set_time(id, Edit.of(none, Clock.now() + 5m)))
    lock_in(tab, "a", "410")
    lock_in(tab, "b", "710")
    give_up(tab)
    lock_in(tab, "d", "11")

    secrets = ["×", "+ Coach hire", "− Grant", "÷", "builds_on"]
    expect not secrets.any(secret => tab.received_text().contains(secret))
    expect not was_sent(tab, "400") and not was_sent(tab, "700")
    expect tab.count(css(".chain")) == 0 and tab.is_visible(working_note)

    verdicts: List<Text> = ["Wrong", "Followed from a slip", "Revealed", "Right"]
    expect tab.texts(css(".verdict")) == verdicts and tab.is_visible("5 out of 10")
    expect tab.texts(css(".marks")) == ["0 / 2", "1 / 1", "0 / 3", "4 / 4"]
    expect tab.texts(css(".marked .amount b")) == ["410", "710", "550", "11"]
    expect tab.texts(css(".starting-numbers b")) == ["50", "8", "300", "150"]

    finished = eve.send(Server.results.list(id)).first_where(row => row.score == 5) else never
    marker = eve.open_tab("/exams/{id}/papers/{finished.student_id else never}")
    expect marker.texts(css(".true-working"))
      == ["50 × 8 = 400", "400 + 300 = 700", "700 − 150 = 550", "550 ÷ 50 = 11"]
    expect marker.is_visible("(a) + Coach hire") and marker.count(css(".chain path")) == 3

    wait(5m)
    expect becomes_true(15s, () => not tab.is_visible(working_note))
    expect tab.texts(css(".with-aside")) == marker.texts(css(".with-aside"))
    expect tab.texts(css(".verdict")) == verdicts and tab.is_visible("5 out of 10")
    expect secrets.all(secret => tab.received_text().contains(secret))
    expect was_sent(tab, "400") and was_sent(tab, "700")
  })
}

test "a blank paper shows no true value, and no formula that was hidden" with scenarios, test_tabs {
  play(() => {
    shows_formulas = each(true, false)
    id = new_open_exam(examiner(), question: Question { ..trip_for("31", "60"), shows_formulas })
    tab = seated_with_50_pupils(id).open_tab("/papers/{id}")
    tab.click("Hand in early")
    tab.click("Hand in")
    expect tab.is_visible("0 out of 10")
    expect tab.texts(css(".verdict")) == List.filled(4, "Not answered")
    expect not ["400", "700", "550", "11"].any(value => was_sent(tab, value))
    for formula in ["Pupils × Ticket price", "(a) + Coach hire", "(b) − Grant", "(c) ÷ Pupils"] {
      expect tab.is_visible(formula) == shows_formulas
      expect tab.received_text().contains(formula) == shows_formulas
    }
  })
}

// ## Once it has closed

test "a finished paper shows what was right, what followed and what was wrong"
    with scenarios, test_tabs {
  play(() => {
    eve = examiner()
    id = new_open_exam(eve)
    tab = seated("ann", id).open_tab("/papers/{id}")
    pupils = pupils_shown(tab)
    (tickets, slip) = (pupils * 8, pupils * 5 + 150)
    lock_in(tab, "a", "{tickets}")
    lock_in(tab, "b", "{slip}")
    lock_in(tab, "c", "{pupils * 5}")
    expect tab.count(css(".verdict")) == 0
    lock_in(tab, "d", "5.01")
    close_while_watching(eve, id, tab)

    expect tab.is_visible("5 out of 10") and tab.is_visible("Following through saved 3 marks.")
    expect tab.texts(css(".verdict")) == ["Right", "Wrong", "Followed from a slip", "Wrong"]
    expect tab.texts(css(".starting-numbers b")) == ["{pupils}", "8", "300", "150"]
    expect tab.texts(css(".workings dd:first-of-type"))
      == ["Pupils × Ticket price", "(a) + Coach hire", "(b) − Grant", "(c) ÷ Pupils"]
    expect tab.texts(css(".marks")) == ["2 / 2", "0 / 1", "3 / 3", "0 / 4"]
    expect tab.texts(css(".marked .amount b")) == ["{tickets}", "{slip}", "{pupils * 5}", "5.01"]
    expect tab.texts(css(".own-working"))
      == ["{slip} − 150 = {pupils * 5}", "{pupils * 5} ÷ {pupils} = 5"]
    expect tab.texts(css(".true-working"))[..3] == [
      "{pupils} × 8 = {tickets}",
      "{tickets} + 300 = {tickets + 300}",
      "{tickets + 300} − 150 = {tickets + 150}",
    ]
  })
}

test "a paper is marked as it stands when it's handed in early or its exam closes"
    with scenarios, test_tabs {
  play(() => {
    eve = examiner()
    id = new_open_exam(eve)
    tab = seated("ann", id).open_tab("/papers/{id}")
    give_up(tab)
    lock_in(tab, "b", "{pupils_shown(tab) * 8 + 300}")
    if each(true, false) {
      tab.click("Hand in early")
      tab.click("Hand in")
      expect tab.is_visible("1 out of 10")
    }

    close_while_watching(eve, id, tab)
    expect tab.is_visible("1 out of 10")
    expect tab.texts(css(".verdict")) == ["Revealed", "Right", "Not answered", "Not answered"]
    expect tab.count(css(".marked .amount")) == 1 and tab.count(css(".saved")) == 0
  })
}

test "the drawing links each answer to the parts that use it, in its color"
    with scenarios, test_tabs {
  play(() => {
    var trip = copy plain_trip
    trip.parts[3].right = 11  // (c) ÷ (a)
    eve = examiner()
    id = new_open_exam(eve, question: trip)
    tab = seated("ann", id).open_tab("/papers/{id}")
    lock_in(tab, "a", "100")
    lock_in(tab, "b", "400")
    give_up(tab)
    lock_in(tab, "d", "0")
    close_while_watching(eve, id, tab)

    expect tab.attribute(css(".chain svg"), "aria-label")
      == "(a) Wrong, (b) Followed from a slip, (c) Revealed, (d) Wrong"
    expect tab.texts(css("g.is-wrong")) == ["a", "d"] and tab.count(css(".chain path")) == 4
    expect tab.attribute(css("path.is-followed"), "d") == "M 86 0 H 106"
    expect tab.count(css(`path.is-wrong[d="M 24 -14 Q 96 -62 168 -14"]`)) == 1
  })
}
