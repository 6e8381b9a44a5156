// Scenes get their users from `joined`, `signed_in` and `join_by_form`, and from people.tests.
import sim
import tasks
import test_tabs { BrowserTab, open_tab }
import server/scenarios {
  Checkpoint, Reply, TestClient, anonymous, as_user, becomes_true, checkpoint, last_as_reply,
}
import ./main { play }
import ./people { invited }
import ./reset

// `Server.FILE.NAME(…)` makes the call that the page would. A client's `send` sends it and returns
// the result, or fails as it would on the page. `post_call` returns the whole reply.
pub fn joined(name: Str) -> TestClient {
  if not anyone_may_join { return invited(name).0 }
  since = checkpoint()
  _ = post_join(name, none)
  as_user(name).with_login(post_join(name, mailed_code(name, since)))
}

fn post_join(name: Str, code: Text?) -> Reply {
  anonymous().post_call(Server.account.join(name, "{name}@example.com", "a-password", code))
}

// For an address that isn't at example.com.
pub fn joined_at(email: Str) -> TestClient {
  (name, since) = (email.cut('@').0, checkpoint())
  anonymous().send(Server.account.join(name, email, "a-password", none))
  joining = Server.account.join(name, email, "a-password", code_mailed_to("{name}@", since))
  as_user(email).with_login(anonymous().post_call(joining))
}

// Returns the code in the newest mail to them, which starts with that or with a link that ends in
// it.
pub fn mailed_code(name: Str, since: Checkpoint) -> Text {
  code_mailed_to("{name}@example.com", since)
}

pub fn code_mailed_to(address: Str, since: Checkpoint) -> Text {
  to_them: Text = "MAIL {address.lower_ascii()}"
  expect becomes_true(20s, () => not since.outgoing_calls(to_them).is_empty())
  line = copy last_as_reply(since.outgoing_calls(to_them)).body.lines()[0]
  Text(line.cut('#').1 else line)
}

// The settings in `play` add an admin, who is `signed_in("admin")`.
pub fn signed_in(name: Str) -> TestClient {
  signing_in = Server.account.sign_in("{name}@example.com", "a-password")
  as_user(name).with_login(anonymous().post_call(signing_in))
}

pub fn join_by_form(tab: BrowserTab, name: Str) {
  if not anyone_may_join {
    _ = invited(name)
    return sign_in_by_form(tab, name, "a-password")
  }

  tab.click("Create an account")
  tab.type("Email", "{name}@example.com")
  tab.type("Name", name)
  tab.type("Password", "a-password")
  since = checkpoint()
  tab.click("Join")
  tab.type("Code", mailed_code(name, since))
  tab.click("Join")
}

pub fn sign_in_by_form(tab: BrowserTab, name: Str, password: Str) {
  tab.type("Email", "{name}@example.com")
  tab.type("Password", password)
  tab.click("Sign in")
}

test "signing in takes the right password, which its owner can change" with scenarios, test_tabs {
  play(() => {
    (_, tab) = (joined("ann"), open_tab("/"))
    sign_in_by_form(tab, "ann", "a-wrong-one")
    expect tab.is_visible("Those details don't match an account.")
    sign_in_by_form(tab, "ann", "a-password")
    tab.visit("/account")
    tab.type("Current password", "a-password")
    tab.type("New password", "another-password")
    tab.click("Change password")
    expect tab.is_visible("Your password has been changed.")
  })
}

test "nobody joins without the code that was mailed to their address" with scenarios {
  play(() => {
    since = checkpoint()
    _ = post_join("ann", none)
    code = if anyone_may_join { mailed_code("ann", since) } else { "" }
    refusal = if anyone_may_join { "That code is wrong" } else { "You need an invitation" }
    expect post_join("bo", code).contains(refusal)
    expect anonymous().send(Server.account.sign_in("bo@example.com", "a-password")) fails _
  })
}

// ## One mailbox in two spellings

const spellings: List<(Text, Text)> = [
  ("zoe@école.fr", "zoe@xn--cole-9oa.fr"),
  ("zoe@xn--cole-9oa.fr", "zoe@école.fr"),
]

// Returns the call that brings the mailed code.
fn begin_joining(email: Str) -> calls.ExportCall<()> {
  since = checkpoint()
  anonymous().send(Server.account.join("Another", email, "a-password", none))
  Server.account.join("Another", email, "a-password", code_mailed_to("zoe@", since))
}

fn count_of_people() -> Int { signed_in("admin").send(Server.people.list()).size }

const has_account = "This address already has an account, so sign in with it instead."

// Only one of two accounts could be the member, and the other would be kept out of her exams.
test "a mailbox has one account, however its other spelling comes" with scenarios {
  (first, second) = each(spellings)
  play(() => {
    (admin, since) = (signed_in("admin"), checkpoint())
    inviting = Server.people.invite("Another", second, :student)
    match each("joins", "is invited", "was invited") {
      "joins" => {
        _ = joined_at(first)
        expect anonymous().send(begin_joining(second)) fails e and e.message == has_account
        expect count_of_people() == 2
      }
      "is invited" => {
        _ = joined_at(first)
        expect admin.send(inviting) fails _
        expect count_of_people() == 2
      }
      else => {
        admin.send(inviting)
        code = code_mailed_to("zoe@", since)
        _ = joined_at(first)
        expect anonymous().send(Server.reset.set_password(code, "a-password")) fails e
          and e.message == has_account
      }
    }
  })
}

test "of two spellings that join at once, just one gets an account" (_: sim.Seed) with scenarios {
  play(() => {
    racing = spellings.map(pair => begin_joining(pair.0))
    told = simulate(only: [], () => tasks.map_index(2, at => anonymous().post_call(racing[at])))
    expect told.map(reply => reply.status()).sorted() == [200, 400] and count_of_people() == 2
  })
}

test "either spelling signs her in, and resets her password" with scenarios {
  (first, second) = each(spellings)
  play(() => {
    _ = joined_at(first)
    since = checkpoint()
    anonymous().send(Server.reset.send_link(second))
    anonymous().send(Server.reset.set_password(code_mailed_to("zoe@", since), "another-password"))
    expect anonymous().send(Server.account.sign_in(second, "a-password")) fails _

    reply = anonymous().post_call(Server.account.sign_in(second, "another-password"))
    expect as_user("zoe").with_login(reply).send(Server.account.me()).name == "zoe"
  })
}
