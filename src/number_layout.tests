// How the page lays out a number. test/whole_numbers.py measures many more on the built server.
import test_tabs { BrowserTab, css }
import server/scenarios
import ../share/question { Part, Question }
import ./closing
import ./main { play }
import ./sitting
import ./helpers/examiners { new_open_exam }
import ./helpers/samples { ranging }
import ./helpers/users { examiner, invited }

const census = Question {
  title: "The census",
  givens: [
    ranging(1, "Number of passengers on the morning bus", "48", "48"),
    ranging(2, "Population of the town at the census", "144518", "144518"),
    ranging(3, "Amount borrowed when the house was sold", "1250", "1250"),
    ranging(4, "Days", "1", "60"),
  ],
  parts: [Part { id: 11, prompt: "How many trips?", left: 1, operation: :multiply, right: 4 }],
}

// Days has a short name, so its value shows how high one line is.
fn expect_one_line_each(tab: BrowserTab) {
  for width in [360, 1024, 1366, 1920] {
    tab.resize(width, 800)
    heights = tab.bounding_boxes(css(".starting-numbers b")).map(box => box.height.round())
    expect heights == List.filled(4, heights[3])
  }
}

test "a starting number with a long name is on one line" with scenarios, test_tabs {
  play(() => {
    (eve, (ann, ann_id)) = (examiner(), invited("ann"))
    id = new_open_exam(eve, question: census)
    ann.send(Server.sitting.start(id))
    expect_one_line_each(ann.open_tab("/papers/{id}"))

    eve.send(Server.closing.close_now(id))
    expect_one_line_each(ann.open_tab("/papers/{id}"))
    expect_one_line_each(eve.open_tab("/exams/{id}/papers/{ann_id}"))
    expect_one_line_each(eve.open_tab("/exams/{id}?section=scheme"))
  })
}
