import test_tabs { css }
import server/scenarios { TestClient }
import ./account { joined }
import ./drafts { examiner }
import ./main { play }
import ./people { invited }

pub fn deleting(owner: TestClient, id: Str) -> calls.ExportCall<()> {
  Server.classes.delete(Seen.of(owner.send(Server.classes.get(id))))
}

test "a class's name is unique among its examiner's, ignoring case" with scenarios {
  play(() => {
    (eve, fay) = (examiner(), examiner("fay"))
    (id, other) = (eve.send(Server.classes.create("9A é")), eve.send(Server.classes.create("9B")))
    twin = each("9a É", " 9A é ")
    taken = "You already have a class called 9A é."
    expect eve.send(Server.classes.create(twin)) fails e and e.message == taken
    expect eve.send(Server.classes.rename(other, Edit.of("9B", twin))) fails e
      and e.message == taken

    _ = fay.send(Server.classes.create(twin))
    expect eve.send(Server.classes.rename(id, Edit.of("9A é", twin))) == twin
    eve.send(deleting(eve, id))
    expect eve.send(Server.classes.rename(other, Edit.of("9B", twin))) == twin
  })
}

test "a class's name has up to 100 characters, and isn't blank" {
  expect ClassName.of("é".repeat(100)) is not none
  expect ClassName.of(each("", " \u{a0}", "e".repeat(101))) is none
}

test "nobody else can see or change a class, even an admin" with scenarios {
  play(() => {
    eve = examiner()
    id = eve.send(Server.classes.create("9A"))
    (other, _) = invited("fay", each(:examiner, :admin))
    expect other.send(Server.classes.mine()).is_empty()
    expect other.send(Server.classes.get(id)) fails e and e.kind is :not_found
    expect other.send(Server.classes.rename(id, Edit.of("9A", "9B"))) fails e
      and e.kind is :not_found
    expect other.send(deleting(eve, id)) fails e and e.kind is :not_found
    expect joined("ann").send(Server.classes.create("9A")) fails e and e.kind is :forbidden
  })
}

// ## Through the page

test "an examiner creates, renames and deletes a class" with scenarios, test_tabs {
  play(() => {
    tab = examiner().open_tab("/")
    tab.click("Classes")
    tab.type("Its name", "9A")
    tab.click("Create class")
    tab.click("Rename")
    tab.type("Its name", "10A")
    tab.click("Save")
    tab.click("Classes")
    expect tab.texts(css("tbody td")) == ["10A"]

    tab.click("10A")
    tab.click("Delete class")
    tab.click("Delete it")
    expect tab.address() == "/classes" and tab.is_visible("You have no classes yet.")
    expect not joined("ann").open_tab("/").is_visible("Classes")
  })
}
