// The people in a scene. Everyone's password is a-password, and Ann's address is ann@example.com.
//
// `Server.FILE.NAME(…)` makes the call that the page would. A client's `send` sends it and returns
// the result, or fails as it would on the page. `post_call` returns the whole reply.
import calls { ExportCall }
import test_tabs { BrowserTab }
import server/scenarios {
  Checkpoint, TestClient, anonymous, as_user, becomes_true, checkpoint, last_as_reply,
}
import ../../share/joining { anyone_may_join }
import ../account
import ../people
import ../reset
import ../roles { Role }

// ## Getting an account

pub fn joined(name: Str) -> TestClient {
  if anyone_may_join { joined_at("{name}@example.com") } else { invited(name).0 }
}

// Her name is what comes before the @.
pub fn joined_at(email: Str) -> TestClient {
  as_user(email.cut('@').0).with_login(anonymous().post_call(begin_joining(email)))
}

// Asks for a code, and returns the call that brings it.
pub fn begin_joining(email: Str) -> ExportCall<()> {
  ((name, domain), since) = (email.cut('@'), checkpoint())
  anonymous().send(Server.account.join(name, email, "a-password", none))
  code = mailed_code(name, since, is_elsewhere: domain != "example.com")
  Server.account.join(name, email, "a-password", code)
}

pub fn examiner(name: Str = "eve") -> TestClient { invited(name, :examiner).0 }

// Returns someone whom the admin has invited, and their account's id.
pub fn invited(name: Str, role: Role = :student) -> (TestClient, Text) {
  (admin, since) = (signed_in("admin"), checkpoint())
  admin.send(Server.people.invite(name, "{name}@example.com", role))
  anonymous().send(Server.reset.set_password(mailed_code(name, since), "a-password"))
  (signed_in(name), id_of(admin, name))
}

pub fn id_of(staff: TestClient, name: Str) -> Text {
  everyone = staff.send(Server.people.list())
  copy (everyone.first_where(it => it.email == "{name}@example.com") else panic("not listed")).id
}

// Returns the code in the newest mail to them, which starts with that or with a link that ends in
// it. Any domain will do for someone elsewhere, since hers may be respelled on the way.
pub fn mailed_code(name: Str, since: Checkpoint, is_elsewhere: Bool = false) -> Text {
  to_them: Text = "MAIL {name.lower_ascii()}@{if is_elsewhere { "" } else { "example.com" }}"
  expect becomes_true(20s, () => not since.outgoing_calls(to_them).is_empty())
  line = copy last_as_reply(since.outgoing_calls(to_them)).body.lines()[0]
  Text(line.cut('#').1 else line)
}

// ## Using it

// The settings in `play` add an admin, who is `signed_in("admin")`.
pub fn signed_in(name: Str) -> TestClient {
  signing_in = Server.account.sign_in("{name}@example.com", "a-password")
  as_user(name).with_login(anonymous().post_call(signing_in))
}

pub fn sign_in_by_form(tab: BrowserTab, name: Str, password: Str) {
  tab.type("Email", "{name}@example.com")
  tab.type("Password", password)
  tab.click("Sign in")
}

// Returns what the person is told, or "" if the call works.
pub fn refusal(client: TestClient, call: ExportCall<()>) -> Text {
  client.send(call) catch e { return e.message }
  ""
}
