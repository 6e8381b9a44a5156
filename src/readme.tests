// The first exam in README.md, step by step. If this has to change, so does that.
import test_tabs { css, open_tab }
import server/scenarios { becomes_true, checkpoint }
import ../share/joining { anyone_may_join }
import ./example { school_trip }
import ./main { play }
import ./marking
import ./paper { Entry, Paper }
import ./helpers/samples { number, numbers_in }
import ./helpers/students { lock_in }
import ./helpers/users { mailed_code, sign_in_by_form }

// She slips at (a) and follows through. These sums share no code with the app's.
fn answers_for(pupils: Int, coach_hire: Int) -> List<Text> {
  left_to_pay = 1000 + coach_hire - 150
  cents = (200 * left_to_pay + pupils) / (2 * pupils)
  ["1000", "{1000 + coach_hire}", "{left_to_pay}", "{cents / 100}.{(cents % 100).zero_pad(2)}"]
}

expect answers_for(47, 340) == ["1000", "1340", "1190", "25.32"]

test "the README's slip is followed through, whichever numbers she's dealt" {
  for pupils in 40..=60 {
    for half_euros in 13..=25 {
      for coach_hire in 300..=480 by 20 {
        numbers = numbers_in("{pupils} {half_euros}/2 {coach_hire} 150")
        written = Paper {
          student_email: "ann@example.com",
          numbers,
          true_values: school_trip.solve(numbers) else never,
          entries: answers_for(pupils, coach_hire)
            .map(answer => Entry { value: number(answer), is_revealed: false }),
          started_at: Moment.epoch(),
        }

        expect marking.verdicts(school_trip, written) == [:wrong, :followed, :followed, :followed]
      }
    }
  }
}

test "the README's steps lead to a marked paper" with scenarios, test_tabs {
  if not anyone_may_join { return }
  play(() => {
    office = open_tab("/")
    sign_in_by_form(office, "admin", "a-password")
    for label in [
      "New exam",
      "Start from an example",
      "Save draft",
      "Open to students",
      "Open it",
    ] {
      office.click(label)
    }

    (desk, since) = (open_tab("/", browser: "private"), checkpoint())
    desk.click("Create an account")
    desk.type("Email", "ann@example.com")
    desk.type("Name", "Ann")
    desk.type("Password", "a-long-password")
    desk.click("Join")
    desk.type("Code", mailed_code("ann", since))
    desk.click("Join")
    desk.click("The school trip")
    desk.click("Start the exam")

    dealt = desk.texts(css(".starting-numbers b"))
    answers = answers_for(dealt[0].to_int() else never, dealt[2].to_int() else never)
    for at, part in ["a", "b", "c", "d"] { lock_in(desk, part, answers[at]) }
    expect desk.is_visible("8 out of 10")
    expect desk.texts(css(".verdict")) == ["Wrong"] + List<Text>.filled(3, "Followed from a slip")
    expect desk.texts(css(".marks")) == ["0 / 2", "1 / 1", "3 / 3", "4 / 4"]

    expect becomes_true(15s, () => office.is_visible("8 / 10"))
    office.click("Close exam")
    office.click("Close it")
    expect becomes_true(15s, () => desk.is_visible("Following through saved 8 marks."))
  })
}
