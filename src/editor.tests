// The editor on the page, and what a draft's screen says of the work that's done there.
import test_tabs { BrowserTab, css, role }
import server/scenarios { TestClient }
import ../share/question { Part, Question, Rounding }
import ./drafts
import ./example { school_trip }
import ./exams
import ./main { play }
import ./helpers/examiners { new_draft }
import ./helpers/samples { numbers_in, plain_trip, ranging, squares }
import ./helpers/students { number_advice, pupils_shown }
import ./helpers/users { examiner, joined }

fn add_given(tab: BrowserTab, number: Int, name: Str, lowest: Str, highest: Str) {
  tab.click("Add a starting number")
  tab.type("Name of number {number}", name)
  tab.type("From, of number {number}", lowest)
  tab.type("To, of number {number}", highest)
}

fn only_draft(owner: TestClient) -> Question {
  owner.send(Server.drafts.get(owner.send(Server.exams.mine())[0].id))
}

test "an examiner writes a question in linked parts" with scenarios, test_tabs {
  play(() => {
    eve = examiner()
    tab = eve.open_tab("/")
    tab.click("New exam")
    tab.type("Title", "The lawn")
    add_given(tab, 1, "Length", "5", "1,000")
    add_given(tab, 2, "Width", "2", "9")
    tab.click("Add a part")
    tab.type("What to find in (a)", "Find the area.")
    tab.type("First number in (a)", "Length")
    tab.type("Operation in (a)", "×")
    tab.type("Second number in (a)", "Width")
    tab.click("Add a part")
    tab.type("What to find in (b)", "Take off a strip.")
    tab.type("Operation in (b)", "−")
    tab.type("Second number in (b)", "Width")
    tab.type("Marks for (b)", "3")
    tab.click("Save draft")
    expect tab.screen().contains("with no commas")

    tab.type("To, of number 1", "20")
    tab.click("Save draft")
    expect only_draft(eve).solve(numbers_in("7 3")) == numbers_in("21 18")
    expect only_draft(eve).total_marks() == 4
  })
}

test "a link stays with its part when parts are moved or removed" with scenarios, test_tabs {
  play(() => {
    eve = examiner()
    tab = eve.open_tab("/exams/{eve.send(Server.drafts.create(school_trip))}/edit")
    tab.click("Remove part (d)")
    tab.press_in("Move part (c)", "space")
    tab.press("up")
    tab.press("space")
    expect tab.value("What to find in (b)") == "How much is left to pay after the grant?"
    expect tab.is_visible("Part (b) can only use starting numbers and the parts above it.")
    tab.click("Save draft")
    expect only_draft(eve).parts.map(part => (part.id, part.left)) == [(11, 1), (13, 12), (12, 11)]
  })
}

test "the worked example follows what the examiner types" with scenarios, test_tabs {
  play(() => {
    eve = examiner()
    tab = eve.open_tab("/exams/{eve.send(Server.drafts.create(plain_trip))}/edit")
    tab.type("Operation in (c)", "+")
    tab.click("Remove part (d)")
    first = pupils_shown(tab)
    tab.click("Deal again")
    pupils = pupils_shown(tab)
    tickets = pupils * 8
    expect pupils != first and tab.is_visible("6 marks in all")
    expect tab.texts(css(".solution p")) == [
      "{pupils} × 8 = {tickets}",
      "{tickets} + 300 = {tickets + 300}",
      "{tickets + 300} + 150 = {tickets + 450}",
    ]

    tab.type("To, of number 1", "44")
    expect tab.has_text(css("aside"), "just 5 sets") and tab.count(css(".solution")) == 0
  })
}

test "an unsaved question lasts through a reload, until it's canceled" with scenarios, test_tabs {
  play(() => {
    tab = examiner().open_tab("/new")
    add_given(tab, 1, "Length", "5", "20")
    tab.reload()
    expect tab.value("Name of number 1") == "Length"

    tab.click("Cancel")
    tab.click("New exam")
    expect tab.count(css(".given")) == 0
  })
}

test "the example is only offered while the title is empty" with scenarios, test_tabs {
  play(() => {
    tab = examiner().open_tab("/new")
    tab.type("Title", "Ratios")
    expect not tab.is_visible("Start from an example")
    tab.type("Title", "")
    expect tab.is_visible("Start from an example")
  })
}

test "the example isn't offered in a draft's editor, even an empty one" with scenarios, test_tabs {
  play(() => {
    eve = examiner()
    tab = eve.open_tab("/exams/{new_draft(eve, question: Question { title: "Ratios" })}/edit")
    tab.type("Title", "")
    expect not tab.is_visible("Start from an example")
  })
}

test "the example never replaces anything that the examiner has entered" with scenarios, test_tabs {
  play(() => {
    tab = examiner().open_tab("/new")
    switch = "Show students each part's formula while they work"
    match each("title", "setting", "shows_formulas", "givens", "parts") {
      "title" => tab.type("Title", "Ratios")
      "setting" => tab.type(css("textarea"), "A cake")
      "shows_formulas" => tab.click(switch)
      "givens" => tab.click("Add a starting number")
      else => tab.click("Add a part")
    }

    if not tab.is_visible("Start from an example") { return }
    expect tab.value("Title") == "" and tab.value(css("textarea")) == ""
    expect tab.count(css(".given")) == 0 and tab.count(css(".part")) == 0
    was_on = tab.is_checked(switch)
    tab.click("Start from an example")
    expect tab.is_checked(switch) == was_on and tab.value("Title") == "The school trip"
  })
}

test "nothing more can be added at 12 starting numbers and 26 parts" with scenarios, test_tabs {
  set_time_limit(2m)
  play(() => {
    tab = examiner().open_tab("/new")
    tab.click("Start from an example")
    for _ in 0..8 { tab.click("Add a starting number") }
    for _ in 0..22 { tab.click("Add a part") }
    expect tab.is_disabled("Add a starting number") and tab.is_disabled("Add a part")

    tab.click("Remove number 12")
    tab.click("Remove part (z)")
    tab.click("Add a starting number")
    tab.click("Add a part")
    expect tab.count(css(".given")) == 12 and tab.count(css(".part")) == 26
  })
}

// ## Unsaved changes

const unsaved = "This draft has unsaved changes, which students won't get."

// Whether the draft's screen says so, and whether its confirmation for opening does.
fn tells_of_unsaved(tab: BrowserTab) -> (Bool, Bool) {
  on_screen = tab.has_text(css("main"), unsaved)
  tab.click("Open to students")
  on_opening = tab.has_text(role(:dialog), unsaved)
  tab.click("Cancel")
  (on_screen, on_opening)
}

test "a draft tells of a correction that wasn't saved, and opens as it was saved"
    with scenarios, test_tabs {
  play(() => {
    eve = examiner()
    [id, other] = [1, 2].map(_ => eve.send(Server.drafts.create(school_trip))) else never
    tab = eve.open_tab("/exams/{id}")
    tab.click("Edit")
    tab.type("Operation in (c)", "+")
    tab.back()
    expect tells_of_unsaved(tab) == (true, true)
    tab.reload()
    expect tells_of_unsaved(tab) == (true, true)
    tab.visit("/exams/{other}")
    expect tells_of_unsaved(tab) == (false, false)

    tab.visit("/exams/{id}")
    last_step = each("Save draft", "Cancel", "")
    if last_step != "" {
      tab.click("Edit")
      tab.click(last_step)
      expect tells_of_unsaved(tab) == (false, false)
    }

    tab.click("Open to students")
    tab.click("Open it")
    expect tab.is_visible("Open") and not tab.screen().contains(unsaved)
    expect eve.send(Server.exams.get(id)).question.parts[2].operation
      == if last_step == "Save draft" { :add } else { :subtract }
  })
}

test "a new exam and a draft each keep their own unsaved work, and Cancel leads back from each"
    with scenarios, test_tabs {
  play(() => {
    eve = examiner()
    id = new_draft(eve, question: school_trip)
    tab = eve.open_tab("/new")
    tab.type("Title", "Ratios")
    tab.click("Exams")
    tab.click("The school trip")
    expect tells_of_unsaved(tab) == (false, false)

    tab.click("Edit")
    expect tab.value("Title") == "The school trip" and not tab.is_visible("Start from an example")
    tab.type("Title", "Zoo")
    tab.back()
    expect tells_of_unsaved(tab) == (true, true)
    expect tells_of_unsaved(eve.open_tab("/exams/{id}", browser: "phone")) == (false, false)

    tab.click("Edit")
    tab.click("Cancel")
    expect tab.address() == "/exams/{id}"

    tab.click("Exams")
    tab.click("New exam")
    expect tab.value("Title") == "Ratios"
    tab.click("Cancel")
    expect tab.address() == "/" and tab.is_visible("Your exams")
  })
}

type Change = nothing | operation | title | undone_title | unreadable | added | removed
type Exit = back | link | reload | closed_tab | left_open | save | cancel

fn make(tab: BrowserTab, change: Change) {
  match change {
    :nothing => tab.click("Deal again")
    :operation => tab.type("Operation in (a)", "+")
    :title => tab.type("Title", "Zoo")
    :undone_title => for title in ["Zoo", "The school trip"] { tab.type("Title", title) }
    :unreadable => tab.type("To, of number 1", "1,000")
    :added => tab.click("Add a starting number")
    :removed => tab.click("Remove part (d)")
  }
}

test "however the editor is left, a draft tells of unsaved changes just if there are some"
    with scenarios, test_tabs {
  (change, exit) = (each(Change.all), each(Exit.all))
  play(() => {
    eve = examiner()
    id = eve.send(Server.drafts.create(school_trip))
    (editor, watching) = (eve.open_tab("/exams/{id}"), eve.open_tab("/exams/{id}"))
    editor.click("Edit")
    make(editor, change)
    match exit {
      :back => editor.back()
      :link => editor.click("Exams")
      :reload => editor.reload()
      :closed_tab => editor.close()
      :left_open => {}
      :save => editor.click("Save draft")
      :cancel => editor.click("Cancel")
    }

    is_saved = exit is :save and change is not (:unreadable | :added)
    is_unsaved = change is not (:nothing | :undone_title) and exit is not :cancel and not is_saved
    for tab in [watching, eve.open_tab("/exams/{id}")] {
      expect tells_of_unsaved(tab) == (is_unsaved, is_unsaved)
    }
  })
}

// ## Refusals

test "an unreadable number in a range is refused in one sentence" with scenarios, test_tabs {
  play(() => {
    eve = examiner()
    tab = eve.open_tab("/exams/{eve.send(Server.drafts.create(school_trip))}/edit")
    tab.type("From, of number 1", "1,000")
    tab.click("Save draft")
    expect tab.texts(role(:alert)) == [number_advice]
  })
}

// It has one capital, at its start, and one full stop, at its end. A decimal point isn't one.
fn is_one_sentence(message: Str) -> Bool {
  words = message.strip_suffix(".") else return false
  words[0] is 'A'..='Z'
    and words.bytes.count(letter => letter is 'A'..='Z') == 1
    and not "{words} ".contains(". ")
}

test "whatever the editor's fields refuse, each says why in one sentence"
    with scenarios, test_tabs {
  play(() => {
    eve = examiner()
    tab = eve.open_tab("/exams/{eve.send(Server.drafts.create(squares))}/edit")
    fields = tab.texts(css("label:has(input:not([type=checkbox]))")).size
    (typed, fitting) = each(("", 2), ("9".repeat(301), 0))
    of_number = ["Name", "From,", "To,", "Step", "Unit"].map(label => "{label} of number 1")
    for label in of_number + ["Title", "What to find in (a)", "Unit of (a)", "Marks for (a)"] {
      tab.type(label, "")
      tab.paste(label, typed)
    }

    tab.click("Save draft")
    expect tab.count(role(:alert)) == fields - fitting
    for message in tab.texts(role(:alert)) { expect is_one_sentence(message) }
  })
}

// ## Long answers

// Each of its ten parts multiplies the one before by 1.05, which adds two decimal places.
fn savings(rounding: Rounding) -> Question {
  Question {
    title: "Savings",
    givens: [ranging(1, "Rate", "1.05", "1.05"), ranging(2, "Savings", "1000", "1099")],
    parts: List.filled_by(10, at => Part {
      id: at + 3,
      prompt: "Add a year's interest.",
      left: at + 2,
      operation: :multiply,
      right: 1,
      rounding,
    }),
  }
}

fn warnings(tab: BrowserTab) -> List<Text> { tab.texts(css(".alert.warning")) }

fn warning_about(parts: Str) -> Text {
  "The true value of {parts} isn't always a decimal of up to 10 digits, so students may have to write a fraction. Consider rounding."
}

test "an examiner is warned of parts that are too long to type, and may still open the exam"
    with scenarios, test_tabs {
  play(() => {
    eve = examiner()
    id = eve.send(Server.drafts.create(savings(:exact)))
    tab = eve.open_tab("/exams/{id}/edit")
    expect warnings(tab) == [warning_about("(d), (e), (f), (g), (h), (i) and (j)")]
    tab.type("Round to, in (d)", "the nearest whole number")
    expect warnings(tab) == [warning_about("(h), (i) and (j)")]

    tab.click("Cancel")
    expect warnings(tab) == [warning_about("(d), (e), (f), (g), (h), (i) and (j)")]
    expect tab.count(css(".solution li")) == 10
    tab.click("Open to students")
    tab.click("Open it")
    tab.click("Mark scheme")
    expect tab.is_visible("Open") and warnings(tab).is_empty()
    expect tab.count(css(".solution li")) == 10

    desk = joined("ann").open_tab("/papers/{id}")
    desk.click("Start the exam")
    expect desk.has_text(css("form"), "never ends, or is too long for 18 digits, write a fraction")
  })
}

test "there's no warning once every part is rounded, or for the school trip"
    with scenarios, test_tabs {
  play(() => {
    eve = examiner()
    id = eve.send(Server.drafts.create(each(savings(:hundredths), school_trip)))
    tab = eve.open_tab(each("/exams/{id}", "/exams/{id}/edit"))
    expect warnings(tab).is_empty() and tab.count(css(".solution")) == 1
  })
}

// A decimal with this many digits before its point, and then some zeros and some other digits.
data Digits { units: u8, zeros: u8, rest: u8, is_negative: Bool }
  where units <= 12 and zeros <= 12 and rest <= 12 and Int(units) + zeros + rest <= 17

test "a true value is warned of just if it has over 10 digits" (digits: Digits)
    with scenarios, test_tabs {
  Digits { units, zeros, rest, is_negative } = digits
  places = if rest == 0 { "" } else { "0".repeat(zeros) + "3".repeat(rest) }
  value = "{if is_negative { "-" } else { "" }}0{"7".repeat(units)}.{places}"

  var question = copy squares
  question.givens += [ranging(2, "Value", value, value), ranging(3, "One", "1", "1")]
  question.parts.push(Part { id: 12, prompt: "Copy it.", left: 2, operation: :multiply, right: 3 })
  play(() => {
    eve = examiner()
    tab = eve.open_tab("/exams/{eve.send(Server.drafts.create(question))}")
    is_long = Int(units) + places.size > 10
    expect warnings(tab).join("") == if is_long { warning_about("(b)") } else { "" }
  })
}
