import server/scenarios
import ./example { school_trip }
import ./exams
import ./main { play }
import ./helpers/users { examiner, invited, joined }

const renamed = Question { ..school_trip, title: "The zoo" }

test "an examiner writes, changes and deletes a draft" with scenarios {
  play(() => {
    eve = examiner()
    id = eve.send(Server.drafts.create(school_trip))
    _ = eve.send(Server.drafts.update(id, Edit.of(school_trip, renamed)))
    expect eve.send(Server.drafts.get(id)) == renamed

    expect eve.send(Server.drafts.delete(id, Seen.of(school_trip))) fails e
      and e.code == "changed_elsewhere"
    eve.send(Server.drafts.delete(id, Seen.of(renamed)))
    expect eve.send(Server.exams.mine()).is_empty()
  })
}

test "nobody else can see or change a draft, even an admin" with scenarios {
  play(() => {
    id = examiner().send(Server.drafts.create(school_trip))
    (other, _) = invited("fay", each(:examiner, :admin))
    expect other.send(Server.exams.mine()).is_empty()
    expect other.send(Server.drafts.get(id)) fails e and e.kind is :not_found
    expect other.send(Server.drafts.update(id, Edit.of(school_trip, renamed))) fails e
      and e.kind is :not_found
    expect other.send(Server.drafts.delete(id, Seen.of(school_trip))) fails e
      and e.kind is :not_found
    expect joined("ann").send(Server.drafts.create(school_trip)) fails e and e.kind is :forbidden
  })
}

test "only an examiner is sent the example" with scenarios {
  play(() => {
    expect examiner().send(Server.drafts.example_question()) == school_trip
    expect joined("ann").send(Server.drafts.example_question()) fails e and e.kind is :forbidden
  })
}
