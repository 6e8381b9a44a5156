import server/scenarios
import ./account { joined, signed_in }
import ./main { play }

test "a new examiner has no exams, and a student can't ask" with scenarios {
  play(() => {
    expect signed_in("admin").send(Server.exams.mine()).is_empty()
    expect joined("ann").send(Server.exams.mine()) fails e and e.kind is :forbidden
  })
}
