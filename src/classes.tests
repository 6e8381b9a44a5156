import test_tabs { css, role }
import server/scenarios { TestClient, anonymous, checkpoint, kill, start }
import ./main { play }
import ./people
import ./reset
import ./helpers/examiners { adding, new_class, deleting, numbered, removing }
import ./helpers/users { examiner, invited, joined, mailed_code, refusal, signed_in }

test "a class's name is unique among its examiner's, ignoring case" with scenarios {
  play(() => {
    (eve, fay) = (examiner(), examiner("fay"))
    (id, other) = (eve.send(Server.classes.create("9A é")), eve.send(Server.classes.create("9B")))
    twin = each("9a É", " 9A é ")
    taken = "You already have a class called 9A é."
    expect eve.send(Server.classes.create(twin)) fails e and e.message == taken
    expect eve.send(Server.classes.rename(other, Edit.of("9B", twin))) fails e
      and e.message == taken

    _ = fay.send(Server.classes.create(twin))
    expect eve.send(Server.classes.rename(id, Edit.of("9A é", twin))) == twin
    eve.send(deleting(eve, id))
    expect eve.send(Server.classes.rename(other, Edit.of("9B", twin))) == twin
  })
}

test "a class's name has up to 100 characters, and isn't blank" {
  expect ClassName.of("é".repeat(100)) is not none
  expect ClassName.of(each("", " \u{a0}", "e".repeat(101))) is none
}

test "nobody else can see or change a class, even an admin" with scenarios {
  play(() => {
    eve = examiner()
    id = new_class(eve, "ann")
    (other, _) = invited("fay", each(:examiner, :admin))
    expect other.send(Server.classes.mine()).is_empty()
    expect other.send(Server.classes.get(id)) fails e and e.kind is :not_found
    expect other.send(Server.classes.rename(id, Edit.of("9A", "9B"))) fails e
      and e.kind is :not_found
    expect other.send(Server.classes.members(id)) fails e and e.kind is :not_found

    ann = joined("ann")
    for change in [adding(id, "bo"), removing(id, "ann"), deleting(eve, id)] {
      expect other.send(change) fails e and e.kind is :not_found
      expect ann.send(change) fails e and e.kind is :forbidden
    }

    expect ann.send(Server.classes.members(id)) fails e and e.kind is :forbidden
    expect ann.send(Server.classes.create("9A")) fails e and e.kind is :forbidden
  })
}

test "500 addresses fill a class, the same 500 change nothing, and a 501st is refused"
    with scenarios {
  play(() => {
    eve = examiner()
    id = new_class(eve, numbered(500))
    full = eve.send(Server.classes.members(id))
    eve.send(adding(id, numbered(500)))
    expect refusal(eve, adding(id, "s0 late"))
      == "Nobody was added, since that would make 501 members. A class has up to 500."
    expect full.size == 500 and eve.send(Server.classes.members(id)) == full
  })
}

test "a paste is refused for each address that has anything but ASCII before its @" with scenarios {
  play(() => {
    eve = examiner()
    id = new_class(eve, "")
    pasted =
      "bo@example.com, éva@example.com, o’neil@example.com, “ann@example.com”, •cy@example.com"
    expect refusal(eve, Server.classes.add_members(id, pasted))
      == "Nobody was added, since “éva@example.com”, “o’neil@example.com”, ““ann@example.com””, “•cy@example.com” can't have an accent, a curly quote or the like before the @."
    expect eve.send(Server.classes.members(id)).is_empty()

    eve.send(Server.classes.add_members(id, "o'neil@example.com, bo+maths@example.co.uk"))
    expect eve.send(Server.classes.members(id)).map(member => member.email)
      == ["bo+maths@example.co.uk", "o'neil@example.com"]
  })
}

test "a paste with three kinds of fault adds nobody, and names each" with scenarios {
  play(() => {
    eve = examiner()
    id = new_class(eve, "")
    pasted = "nobody, éva@example.com, uwe@straße.de, bo@example.com"
    expect refusal(eve, Server.classes.add_members(id, pasted))
      == "Nobody was added, since “nobody” isn't an email address, and “éva@example.com” can't have an accent, a curly quote or the like before the @, and “uwe@straße.de” can't be matched to an account for certain, because of a character after the @."
    expect eve.send(Server.classes.members(id)).is_empty()
  })
}

test "a class isn't deleted if it has grown since it was seen" with scenarios {
  play(() => {
    eve = examiner()
    id = new_class(eve, "")
    while_empty = deleting(eve, id)
    eve.send(adding(id, "ann"))
    expect eve.send(while_empty) fails e and e.code == "changed_elsewhere"
  })
}

fn names_in(owner: TestClient, id: Str) -> List<Text> {
  owner.send(Server.classes.members(id)).map(member => member.name else "?")
}

test "an address has an account once someone can sign in with it, however that came about"
    with scenarios {
  play(() => {
    (eve, admin) = (examiner(), signed_in("admin"))
    id = new_class(eve, "admin ann bo cy")
    expect names_in(eve, id) == ["Admin", "?", "?", "?"]

    since = checkpoint()
    eve.send(Server.people.invite("Bo", "bo@example.com", :student))
    eve.send(Server.people.invite("Not Cy", "cy@example.com", :student))
    code = mailed_code("bo", since)
    kill()
    start([])
    expect names_in(eve, id) == ["Admin", "?", "?", "?"]

    mistake = admin.send(Server.people.list()).first_where(it => it.name == "Not Cy") else never
    admin.send(Server.people.withdraw(mistake.id))
    anonymous().send(Server.reset.set_password(code, "a-password"))
    _ = (joined("ANN"), joined("cy"))
    expect names_in(eve, id) == ["Admin", "ANN", "Bo", "cy"]
  })
}

// ## Through the page

test "an examiner creates, renames and deletes a class" with scenarios, test_tabs {
  play(() => {
    tab = examiner().open_tab("/")
    tab.click("Classes")
    tab.type("Its name", "9A")
    tab.click("Create class")
    tab.click("Rename")
    tab.type("Its name", "10A")
    tab.click("Save")
    tab.click("Classes")
    expect tab.texts(css("tbody td")) == ["10A", "0"]

    tab.click("10A")
    tab.click("Delete class")
    tab.click("Delete it")
    expect tab.address() == "/classes" and tab.is_visible("You have no classes yet.")
    expect not joined("ann").open_tab("/").is_visible("Classes")
  })
}

test "a refused name stays in its dialog, and Cancel keeps the old one" with scenarios, test_tabs {
  play(() => {
    eve = examiner()
    (id, _) = (new_class(eve, ""), new_class(eve, "", name: "9B"))
    tab = eve.open_tab("/classes/{id}")
    tab.click("Rename")
    tab.type("Its name", "9b")
    tab.click("Save")
    expect tab.has_text(role(:dialog), "You already have a class called 9B.")
    expect tab.value("Its name") == "9b"

    tab.click("Cancel")
    expect tab.count(role(:dialog)) == 0 and tab.texts(css("h1")) == ["9A"]
    expect eve.send(Server.classes.get(id)).name == "9A"
  })
}

test "a paste is taken whole or refused whole, and a member is removed singly"
    with scenarios, test_tabs {
  play(() => {
    (eve, _, _) = (examiner(), joined("ann"), joined("bo"))
    tab = eve.open_tab("/classes/{new_class(eve, "")}")
    tab.type("Email addresses", "Ann@Example.com, bo@example.com; ann@example.com\ncy@example.com")
    tab.click("Add to class")
    expect tab.is_visible("3 members") and tab.value("Email addresses") == ""
    expect tab.texts(css("tbody td:nth-child(2)")) == ["ann", "bo", "No account yet"]

    tab.type("Email addresses", "di@example.com, nobody")
    tab.click("Add to class")
    expect tab.is_visible("Nobody was added, since “nobody” isn't an email address.")
    expect tab.is_visible("3 members")

    tab.click("Remove bo@example.com")
    expect tab.texts(css("tbody td:first-child")) == ["ann@example.com", "cy@example.com"]
  })
}
