import server/scenarios { TestClient }
import ../share/example { school_trip }
import ./account { joined }
import ./main { play }
import ./people { invited }
import ./exams

pub fn examiner(name: Str = "eve") -> TestClient { invited(name, :examiner).0 }

const renamed = Question { ..school_trip, title: "The zoo" }

test "an examiner writes, changes and deletes a draft" with scenarios {
  play(() => {
    eve = examiner()
    id = eve.send(Server.drafts.create(school_trip))
    _ = eve.send(Server.drafts.update(id, Edit.of(school_trip, renamed)))
    expect eve.send(Server.drafts.get(id)) == renamed

    expect eve.send(Server.drafts.delete(id, Seen.of(school_trip))) fails e
      and e.code == "changed_elsewhere"
    eve.send(Server.drafts.delete(id, Seen.of(renamed)))
    expect eve.send(Server.exams.mine()).is_empty()
  })
}

test "nobody else can see or change a draft, even an admin" with scenarios {
  play(() => {
    id = examiner().send(Server.drafts.create(school_trip))
    (other, _) = invited("fay", each(:examiner, :admin))
    expect other.send(Server.exams.mine()).is_empty()
    expect other.send(Server.drafts.get(id)) fails e and e.kind is :not_found
    expect other.send(Server.drafts.update(id, Edit.of(school_trip, renamed))) fails e
      and e.kind is :not_found
    expect other.send(Server.drafts.delete(id, Seen.of(school_trip))) fails e
      and e.kind is :not_found
    expect joined("ann").send(Server.drafts.create(school_trip)) fails e and e.kind is :forbidden
  })
}
