import calls { Edit, Seen }
import server/access_test { Customer }
import server/request_search
import server/scenarios { TestClient, anonymous }
import server/two_worlds
import ./classes { ListedClass }
import ./closing
import ./credits
import ./drafts
import ./example { school_trip }
import ./exams
import ./main { play }
import ./people
import ./results
import ./sitting
import ./helpers/examiners {
  adding, deleting, new_class, new_draft, new_open_exam, opening, removing,
}
import ./helpers/samples { plain_trip }
import ./helpers/students { answering, seated, sit }
import ./helpers/users { examiner, invited, joined, signed_in }

// This fails if a user can see or change what's another's, or use what's only for examiners. It
// finds each export by itself.
test "each route keeps users apart" with scenarios {
  set_time_limit(5m)
  access_test.run(play_with_exams, set_up_users, [
    :shared("/_calls/account/join"),
    :shared("/_calls/reset/*"),
    // This is an exam's id, and each student who sends it works on her own paper.
    :shared_input("/_calls/sitting/*", "id"),
    :shared_input("/_calls/my_papers/get", "id"),
    // Every student is shown every open exam for Everyone. The tests below cover the rest of this
    // reply.
    :shared_reply("/_calls/my_papers/list"),
  ])
}

// The proofs are about calls that return, so this looks for one that panics or gets a 500.
test "no request breaks a rule or panics" (seed: request_search.Seed) with scenarios {
  set_time_limit(5m)
  request_search.run(play_with_exams, seed, set_up_users)
}

// This plays a scene twice, changing only a secret, and fails if any route then sends an outsider
// something different.
test "only examiners can tell what a member's email address is" with scenarios {
  set_time_limit(5m)
  two_worlds.run(play, worlds => {
    (admin, (bo, _)) = (signed_in("admin"), invited("bo"))
    _ = worlds.secretly_either(
      owner: admin,
      outsiders: [bo, anonymous()],
      () => admin.post_call(Server.people.invite("Ann", "ann@example.com", :student)),
      () => admin.post_call(Server.people.invite("Ann", "amy@example.com", :student)),
    )

    // The test can't make up a number, so it's shown how to call this.
    _ = bo.post_call(answering("", 0, "5"))
    try_examiners_calls(bo, "")
  })
}

test "a student can't tell what's on another's paper, or whether it's finished" with scenarios {
  set_time_limit(5m)
  two_worlds.run(play, worlds => {
    id = new_open_exam(examiner())
    (ann, working, finished) = (seated("ann", id), seated("bo", id), seated("cy", id))
    sit(ann, id, "right slip")
    sit(finished, id, "right right right right")
    _ = worlds.secretly_either(
      owner: ann,
      outsiders: [copy working, copy finished, anonymous()],
      () => ann.post_call(answering(id, 2, "77")),
      () => ann.post_call(Server.sitting.hand_in(id)),
    )

    sit(working, id, "right reveal")
    for outsider in [working, finished, anonymous()] { try_examiners_calls(outsider, id) }
  })
}

// Her answer to (a) is right in one world. In the other, that part adds where it multiplied.
test "a student can't tell whether her answer was right, or what a hidden formula is"
    with scenarios {
  set_time_limit(5m)
  two_worlds.run(
    play,
    worlds => {
      (eve, ann) = (examiner(), joined("ann"))
      id = open_secret_trip(edit worlds, eve, [copy ann])
      sit(ann, id, "right")
      try_examiners_calls(ann, id)
    },
    // With these she could reveal a part or finish. privacy.stet covers their refusals.
    except: [
      "POST /_calls/sitting/answer",
      "POST /_calls/sitting/reveal_part",
      "POST /_calls/sitting/hand_in",
    ],
  )
}

// Part (a) differs as above, but her verdicts are the same in both worlds.
test "a finished student can't tell what a hidden formula or a true value is" with scenarios {
  set_time_limit(5m)
  two_worlds.run(play, worlds => {
    (eve, ann, bo) = (examiner(), joined("ann"), joined("bo"))
    practice = new_open_exam(eve)
    id = open_secret_trip(edit worlds, eve, [copy ann, copy bo])
    sit(ann, id, "slip follow follow follow")
    sit(bo, id, "")
    bo.send(Server.sitting.hand_in(id))
    for outsider in [ann, bo] {
      sit(outsider, practice, "reveal")  // This shows the test a reveal that works.
      try_examiners_calls(outsider, id)
    }
  })
}

// The test can't make up a question, an edit or a part's position, so this shows it calls that have
// them.
fn try_examiners_calls(outsider: TestClient, id: Str) {
  _ = outsider.post_call(Server.drafts.update(id, Edit.of(school_trip, school_trip)))
  _ = outsider.post_call(Server.classes.rename(id, Edit.of("9A", "9B")))
  _ = outsider.post_call(Server.credits.credit_part(id, 0))
  _ = outsider.post_call(Server.credits.undo(id, 0))
}

fn open_secret_trip(
  edit worlds: two_worlds.Worlds,
  owner: TestClient,
  outsiders: [TestClient],
) -> Text {
  var altered = copy plain_trip
  altered.parts[0].operation = :add
  _ = worlds.secretly_either(
    owner: owner,
    outsiders: outsiders,
    () => owner.post_call(Server.drafts.create(plain_trip)),
    () => owner.post_call(Server.drafts.create(altered)),
  )

  id = copy owner.send(Server.exams.mine())[0].id
  owner.send(Server.exams.open(id, Seen.of(owner.send(Server.drafts.get(id)))))
  id
}

test "a student can't tell that an examiner has a draft" with scenarios {
  set_time_limit(5m)
  two_worlds.run(play, worlds => {
    (eve, ann) = (examiner(), joined("ann"))
    _ = worlds.secretly(
      owner: eve,
      outsiders: [copy ann, anonymous()],
      () => eve.post_call(Server.drafts.create(school_trip)),
    )

    _ = ann.post_call(answering("", 0, "5"))
    try_examiners_calls(ann, "")
  })
}

test "a student can't tell who else is in her class" with scenarios {
  set_time_limit(5m)
  two_worlds.run(play, worlds => {
    (eve, ann, _, _) = (examiner(), joined("ann"), joined("bo"), joined("cy"))
    class = new_class(eve, "ann")
    _ = worlds.secretly_either(
      owner: eve,
      outsiders: [copy ann, anonymous()],
      () => eve.post_call(adding(class, "bo")),
      () => eve.post_call(adding(class, "cy di")),
    )

    eve.send(Server.closing.close_now(new_open_exam(eve, class)))
    sit(ann, new_open_exam(eve, class), "right reveal")
    for outsider in [ann, anonymous()] {
      try_examiners_calls(outsider, "")
      _ = outsider.post_call(Server.classes.delete(Seen.of(ListedClass {
        id: class,
        name: "9A",
        size: 2,
      })))
    }
  })
}

test "nobody outside a class can tell that an exam has been opened for it" with scenarios {
  set_time_limit(5m)
  two_worlds.run(play, worlds => {
    (eve, di, fay) = (examiner(), joined("di"), examiner("fay"))
    id = new_draft(eve, new_class(eve, "ann"))
    open_it = opening(eve, id)
    _ = worlds.secretly(owner: eve, outsiders: [copy di, copy fay], () => eve.post_call(open_it))
    for outsider in [di, fay] {
      _ = outsider.post_call(answering(id, 0, "5"))
      try_examiners_calls(outsider, id)
    }
  })
}

// List what a lower role may use after `except`, so that a route that's added later is refused too.
const only_for_admins = """
  /_calls/closing/close_all_of
  /_calls/people/* except /_calls/people/list /_calls/people/invite /_calls/people/withdraw
  /_calls/people/set_disabled
  """

// Opens two exams for each user to sit, so that their set-up needn't begin by opening one.
fn play_with_exams(scene: fn()) {
  play(() => {
    admin = signed_in("admin")
    for _ in 0..2 * access_test.names.size { _ = new_open_exam(admin) }

    // This leaves an exam for an admin to close.
    (former, former_id) = invited("former", :examiner)
    _ = new_open_exam(former)
    admin.send(Server.people.set_role(former_id, :student))
    scene()
  })
}

// This is called for each of two users, on one server. If the test can't make an export work, it
// prints a line to add here, and a release waits for that.
fn set_up_users(name: Str) -> Customer {
  (user, signed_out, admin) = (joined(name), joined("old-{name}"), signed_in("admin"))
  expect signed_out.post("/_calls/sign_out", "").status() == 204
  ((setter, _), (leaver, leaver_id)) =
    (invited("setter-{name}", :examiner), invited("left-{name}", :examiner))

  // An open exam shows everyone who set it. The admin is neither user's, so that isn't a leak.
  run_exams(admin, user)
  _ = leaver.send(Server.drafts.create(school_trip))

  // These only work once, so the others try them first. They come last, when everyone is set up.
  admin.send(Server.people.invite("Late {name}", "late-{name}@example.com", :student))
  late = admin.send(Server.people.list()).first_where(it => it.name == "Late {name}") else never
  admin.send(Server.people.withdraw(late.id))
  admin.send(
    Server.drafts.delete(admin.send(Server.drafts.create(school_trip)), Seen.of(school_trip))
  )
  run_class(admin, name)
  admin.send(deleting(admin, new_class(admin, "", name: "Old {name}")))
  _ = new_open_exam(admin)
  Customer {
    people: [user],
    staff: [copy admin, copy setter],
    staff_only: [
      "/_calls/people/*", "/_calls/closing/*", "/_calls/drafts/*", "/_calls/exams/*",
      "/_calls/results/*", "/_calls/classes/*", "/_calls/mark_book/*", "/_calls/credits/*",
    ],
    refused: [(signed_out, "/_calls/account/me"), (setter, only_for_admins)],
    leavers: [(leaver, admin.new_call(Server.people.set_disabled(leaver_id, true)))],
  }
}

// The test can't make up a question that's ready to sit, so this shows it calls that work.
fn run_exams(setter: TestClient, student: TestClient) {
  draft = setter.send(Server.drafts.create(school_trip))
  _ = setter.send(Server.drafts.update(draft, Edit.of(school_trip, school_trip)))

  unsat = setter.send(Server.exams.mine()).filter(exam => exam.stage is :open and exam.papers == 0)
  (finished, begun) = (unsat[0].id, unsat[1].id)
  for id in [copy finished, begun] {
    student.send(Server.sitting.start(id))
    student.send(answering(id, 0, "5"))
    student.send(Server.sitting.reveal_part(id, 1))
  }

  student.send(Server.sitting.hand_in(finished))
  student_id = copy setter.send(Server.results.list(finished))[0].student_id else never
  _ = setter.send(Server.results.marked_paper(finished, student_id))
  setter.send(Server.closing.close_now(finished))
  setter.send(Server.credits.credit_part(finished, 0))
  setter.send(Server.credits.undo(finished, 0))
}

fn run_class(setter: TestClient, name: Str) {
  class = new_class(setter, "{name} gone-{name}", name: "New {name}")
  _ = setter.send(Server.classes.rename(class, Edit.of("New {name}", "Class {name}")))
  setter.send(removing(class, "gone-{name}"))
  setter.send(Server.closing.close_now(new_open_exam(setter, class)))
}
