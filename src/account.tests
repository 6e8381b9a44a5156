import sim
import tasks
import test_tabs { open_tab }
import server/scenarios { Reply, anonymous, as_user, checkpoint }
import ./main { play }
import ./people
import ./reset
import ./helpers/users { begin_joining, joined, joined_at, mailed_code, sign_in_by_form, signed_in }

test "signing in takes the right password, which its owner can change" with scenarios, test_tabs {
  play(() => {
    (_, tab) = (joined("ann"), open_tab("/"))
    sign_in_by_form(tab, "ann", "a-wrong-one")
    expect tab.is_visible("Those details don't match an account.")
    sign_in_by_form(tab, "ann", "a-password")
    tab.visit("/account")
    tab.type("Current password", "a-password")
    tab.type("New password", "another-password")
    tab.click("Change password")
    expect tab.is_visible("Your password has been changed.")
  })
}

fn post_join(name: Str, code: Text?) -> Reply {
  anonymous().post_call(Server.account.join(name, "{name}@example.com", "a-password", code))
}

test "nobody joins without the code that was mailed to their address" with scenarios {
  play(() => {
    since = checkpoint()
    _ = post_join("ann", none)
    code = if anyone_may_join { mailed_code("ann", since) } else { "" }
    refusal = if anyone_may_join { "That code is wrong" } else { "You need an invitation" }
    expect post_join("bo", code).contains(refusal)
    expect anonymous().send(Server.account.sign_in("bo@example.com", "a-password")) fails _
  })
}

// ## One mailbox in two spellings

const spellings: List<(Text, Text)> = [
  ("zoe@école.fr", "zoe@xn--cole-9oa.fr"),
  ("zoe@xn--cole-9oa.fr", "zoe@école.fr"),
]

fn count_of_people() -> Int { signed_in("admin").send(Server.people.list()).size }

const has_account = "This address already has an account, so sign in with it instead."

// Only one of two accounts could be the member, and the other would be kept out of her exams.
test "a mailbox has one account, however its other spelling comes" with scenarios {
  (first, second) = each(spellings)
  play(() => {
    (admin, since) = (signed_in("admin"), checkpoint())
    inviting = Server.people.invite("Another", second, :student)
    match each("joins", "is invited", "was invited") {
      "joins" => {
        _ = joined_at(first)
        expect anonymous().send(begin_joining(second)) fails e and e.message == has_account
        expect count_of_people() == 2
      }
      "is invited" => {
        _ = joined_at(first)
        expect admin.send(inviting) fails _
        expect count_of_people() == 2
      }
      else => {
        admin.send(inviting)
        code = mailed_code("zoe", since, is_elsewhere: true)
        _ = joined_at(first)
        expect anonymous().send(Server.reset.set_password(code, "a-password")) fails e
          and e.message == has_account
      }
    }
  })
}

test "of two spellings that join at once, just one gets an account" (_: sim.Seed) with scenarios {
  play(() => {
    racing = spellings.map(pair => begin_joining(pair.0))
    told = simulate(only: [], () => tasks.map_index(2, at => anonymous().post_call(racing[at])))
    expect told.map(reply => reply.status()).sorted() == [200, 400] and count_of_people() == 2
  })
}

test "either spelling signs her in, and resets her password" with scenarios {
  (first, second) = each(spellings)
  play(() => {
    _ = joined_at(first)
    since = checkpoint()
    anonymous().send(Server.reset.send_link(second))
    code = mailed_code("zoe", since, is_elsewhere: true)
    anonymous().send(Server.reset.set_password(code, "another-password"))
    expect anonymous().send(Server.account.sign_in(second, "a-password")) fails _

    reply = anonymous().post_call(Server.account.sign_in(second, "another-password"))
    expect as_user("zoe").with_login(reply).send(Server.account.me()).name == "zoe"
  })
}
