import test_tabs { css }
import server/scenarios { becomes_true }
import ./classes
import ./closing
import ./main { play }
import ./helpers/examiners {
  adding, download_csv, new_class, new_draft, new_open_exam, opening, removing,
}
import ./helpers/samples { plain_trip }
import ./helpers/students { sit }
import ./helpers/users { examiner, joined, joined_at, signed_in }

test "the mark book has each current member's scores in the class's closed exams"
    with scenarios, test_tabs {
  play(() => {
    (eve, ann, bo, _, di) = (examiner(), joined("ann"), joined("bo"), joined("cy"), joined("di"))
    class = new_class(eve, "ann bo cy")
    trip = new_open_exam(eve, class)
    sit(ann, trip, "right right right right")
    sit(bo, trip, "right right")
    eve.send(removing(class, "bo"))
    eve.send(Server.closing.close_now(trip))
    eve.send(removing(class, "cy"))
    eve.send(adding(class, "di"))

    var short = copy plain_trip
    short.title = "A short trip"
    short.parts.truncate(3)
    (short.parts[0].marks, short.parts[1].marks, short.parts[2].marks) = (2, 2, 1)
    second = new_open_exam(eve, class, question: short)
    sit(di, second, "right right slip")
    eve.send(Server.closing.close_now(second))
    eve.send(adding(class, "cy"))
    third = new_open_exam(eve, class)
    sit(ann, third, "right right right right")

    tab = eve.open_tab("/classes/{class}")
    tab.click("Mark book")
    expect tab.texts(css("thead th"))
      == ["Student", "Email", "The school trip (out of 10)", "A short trip (out of 5)", "Total"]
    expect tab.texts(css("tbody td")).chunks(5).map(cells => cells.join("|")) == [
      "ann|ann@example.com|10|Absent|10 out of 10",
      "cy|cy@example.com|Absent||",
      "di|di@example.com||4|4 out of 5",
    ]

    expect download_csv(tab) == [
      "Student,Email,The school trip (out of 10),A short trip (out of 5),Total,Out of",
      `"ann","ann@example.com","10","Absent","10","10"`,
      `"cy","cy@example.com","Absent","","",""`,
      `"di","di@example.com","","4","4","5"`,
    ]

    eve.send(Server.closing.close_now(third))
    expect becomes_true(15s, () => tab.count(css("thead th")) == 6)
    expect tab.texts(css("tbody td"))[2..6] == ["10", "Absent", "10", "20 out of 20"]
  })
}

test "columns go by when exams were created, and a 0 counts as sat" with scenarios {
  play(() => {
    (eve, ann) = (examiner(), joined("ann"))
    class = new_class(eve, "ann bo")
    (first, second) = (new_draft(eve, class), new_open_exam(eve, class))
    eve.send(opening(eve, first))
    elsewhere: List<Text> = [
      new_open_exam(eve),
      new_open_exam(eve, new_class(eve, "ann", name: "9B")),
    ]
    sit(ann, first, "")
    for id in elsewhere + [copy second] { sit(ann, id, "right right") }

    // She's in their results, though she's on neither list as they close.
    eve.send(removing(class, "ann"))
    for id in elsewhere + [copy second, copy first] { eve.send(Server.closing.close_now(id)) }
    eve.send(adding(class, "ann"))

    book = eve.send(Server.mark_book.get(class))
    expect book.exams.map(exam => exam.id) == [first, second]
    expect book.rows.map(row => (copy row.cells, row.total, row.out_of))
      == [([:scored(0), :scored(3)], some(3), some(20)), ([:absent, :absent], none, none)]
  })
}

test "a member who is pasted again in another spelling is still Absent" with scenarios {
  play(() => {
    (eve, _) = (examiner(), joined_at("zoe@école.fr"))
    class = new_class(eve, "")
    eve.send(Server.classes.add_members(class, "zoe@école.fr"))
    eve.send(Server.closing.close_now(new_open_exam(eve, class)))
    eve.send(Server.classes.remove_member(class, "zoe@école.fr"))
    eve.send(Server.classes.add_members(class, "zoe@xn--cole-9oa.fr"))
    expect eve.send(Server.mark_book.get(class)).rows.map(row => copy row.cells) == [[:absent]]
  })
}

test "a new class's mark book is empty, and only its examiner sees it" with scenarios, test_tabs {
  play(() => {
    eve = examiner()
    class = new_class(eve, "")
    expect eve.open_tab("/classes/{class}?section=mark_book").is_disabled("Download CSV")
    expect signed_in("admin").send(Server.mark_book.get(class)) fails e and e.kind is :not_found
    expect joined("ann").send(Server.mark_book.get(class)) fails e and e.kind is :forbidden
  })
}
