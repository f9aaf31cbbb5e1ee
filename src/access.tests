import calls { Edit, Seen }
import server/access_test { Customer }
import server/scenarios { TestClient, anonymous }
import server/two_worlds
import ../share/jacket { Area, Sheet, Zone }
import ./account { joined, signed_in }
import ./fittings
import ./helpers {
  TestTrial, first_save, measured_report, open_trial, report, small_sheet, wearer_on,
}
import ./main { play }
import ./people { invited }
import ./review
import ./revisions
import ./wearing

// This fails if a user can see or change what's another's, or use what's only for staff. It finds
// each export by itself.
test "each route keeps users apart" with scenarios {
  set_time_limit(5m)
  access_test.run(play, set_up_users, [
    :shared("/_calls/account/join"),
    :shared("/_calls/reset/*"),
    :shared_input("/_calls/wearing/join", "code"),  // A code works for whoever has it.
  ])
}

// The test above lets a `:shared` route send anything. This one plays a scene twice, changing only
// a secret, and fails if any route then sends an outsider something different.
test "only a cutter can tell what someone's email address is" with scenarios {
  set_time_limit(5m)
  two_worlds.run(play, worlds => {
    (admin, (bo, _)) = (signed_in("admin"), invited("bo"))
    trial = open_trial(admin)
    _ = worlds.secretly_either(
      owner: admin,
      outsiders: [copy bo, anonymous()],
      () => admin.post_call(Server.people.invite("Ann", "ann@example.com", :firefighter)),
      () => admin.post_call(Server.people.invite("Ann", "amy@example.com", :firefighter)),
    )

    try_hard_writes(admin, bo, trial)
  })
}

test "nothing tells a wearer that someone else on their trial has sent a fitting" with scenarios {
  set_time_limit(5m)
  two_worlds.run(play, worlds => {
    admin = signed_in("admin")
    trial = open_trial(admin)
    (ann, bo, id) = (wearer_on(trial, "ann"), wearer_on(trial, "bo"), trial.revision_id)
    _ = worlds.secretly(
      owner: ann,
      outsiders: [copy bo, anonymous()],
      () => ann.post_call(first_save(id, report("XL", waist: "TTT"))),
    )

    try_hard_writes(admin, bo, trial)
  })
}

test "nothing tells a wearer anyone else's measurements" with scenarios {
  set_time_limit(5m)
  two_worlds.run(play, worlds => {
    admin = signed_in("admin")
    (trial, charted) = (open_trial(admin), helpers.charted_trial(admin))
    (ann, bo, id) = (wearer_on(charted, "ann"), wearer_on(charted, "bo"), charted.revision_id)
    _ = worlds.secretly_either(
      owner: ann,
      outsiders: [copy bo, anonymous()],
      () => ann.post_call(first_save(id, measured_report("M", 100, 86))),
      () => ann.post_call(first_save(id, measured_report("M", 108, 90))),
    )

    _ = bo.send(first_save(id, measured_report("M", 100, 86)))
    try_hard_writes(admin, bo, trial)
  })
}

test "nothing tells a wearer that someone else's fitting has been set aside" with scenarios {
  set_time_limit(5m)
  two_worlds.run(play, worlds => {
    admin = signed_in("admin")
    trial = open_trial(admin)
    (ann, bo, id) = (wearer_on(trial, "ann"), wearer_on(trial, "bo"), trial.revision_id)
    _ = ann.send(first_save(id, report("XL")))
    seen = Seen.of(admin.send(Server.review.list(id))[0])
    _ = worlds.secretly(
      owner: admin,
      outsiders: [copy bo, anonymous()],
      () => admin.post_call(Server.review.set_aside(id, seen, "No liner")),
    )

    expect bo.send(Server.review.count_again(id, seen)) fails e and e.kind is :forbidden
    try_hard_writes(admin, bo, trial)
  })
}

test "nothing tells a wearer that their own fitting is counted anyway" with scenarios {
  set_time_limit(5m)
  two_worlds.run(play, worlds => {
    admin = signed_in("admin")
    (trial, charted) = (open_trial(admin), helpers.charted_trial(admin))
    (bo, id) = (wearer_on(charted, "bo"), charted.revision_id)
    _ = bo.send(first_save(id, measured_report("M", 108, 90)))
    seen = helpers.seen_fitting(admin, id, "bo")
    _ = worlds.secretly(
      owner: admin,
      outsiders: [copy bo, anonymous()],
      () => admin.post_call(Server.review.count_anyway(id, seen)),
    )

    _ = helpers.saved_report(bo, id)
    try_hard_writes(admin, bo, trial)
  })
}

test "nothing tells a wearer who else has joined their trial" with scenarios {
  set_time_limit(5m)
  two_worlds.run(play, worlds => {
    admin = signed_in("admin")
    trial = open_trial(admin)
    (ann, bo) = (joined("ann"), wearer_on(trial, "bo"))
    _ = worlds.secretly(
      owner: ann,
      outsiders: [copy bo, anonymous()],
      () => ann.post_call(Server.wearing.join(trial.code)),
    )

    try_hard_writes(admin, bo, trial)
  })
}

test "nothing tells a wearer of a draft, or of what the cutter changed" with scenarios {
  set_time_limit(5m)
  is_draft = each(true, false)
  two_worlds.run(play, worlds => {
    admin = signed_in("admin")
    trial = open_trial(admin)
    bo = wearer_on(trial, "bo")
    noting = Edit.of(small_sheet(), Sheet { ..small_sheet(), changes: "Wider cuffs" })
    _ = worlds.secretly(owner: admin, outsiders: [copy bo, anonymous()], () => if is_draft {
      admin.post_call(Server.revisions.add(trial.id))
    } else {
      admin.post_call(Server.revisions.update(trial.revision_id, noting))
    })

    try_hard_writes(admin, bo, trial)
  })
}

// Has an outsider send the writes that two_worlds can't make up by itself.
fn try_hard_writes(admin: TestClient, outsider: TestClient, trial: TestTrial) {
  id = trial.revision_id
  outsider.send(Server.wearing.join(trial.code))
  _ = outsider.send(first_save(id, report("XL")))
  own = helpers.seen_fitting(admin, id, "bo")
  for deciding in [
    Server.review.set_aside(id, own, "No liner"),
    Server.review.count_again(id, own),
    Server.review.count_anyway(id, own),
    Server.review.go_by_chart(id, own),
  ] {
    expect outsider.send(deciding) fails e and e.kind is :forbidden
  }

  outsider.send(Server.fittings.withdraw(id, Seen.of(report("XL"))))

  seen = Seen.of(admin.send(Server.revisions.one(id)))
  expect outsider.send(Server.revisions.add(trial.id)) fails e and e.kind is :forbidden
  expect outsider.send(Server.revisions.delete(seen)) fails e and e.kind is :forbidden
  _ = invited("cy")  // A visitor then sets a password, with a code that works.
}

// List what a lower role may use after `except`, so that a route that's added later is refused too.
const only_for_admins = """
  /_calls/people/* except /_calls/people/list /_calls/people/invite /_calls/people/withdraw
  /_calls/people/set_disabled
  """

// This is called for each of two users, on one server. If the test can't make an export work, it
// prints a line to add here, and a release waits for that.
fn set_up_users(name: Str) -> Customer {
  (user, signed_out, admin) = (joined(name), joined("old-{name}"), signed_in("admin"))
  expect signed_out.post("/_calls/sign_out", "").status() == 204
  ((clerk, _), (leaver, leaver_id)) =
    (invited("clerk-{name}", :cutter), invited("left-{name}", :cutter))

  charted = open_trial(admin, sheet: Sheet { ..helpers.charted_sheet(), changes: "For {name}" })
  user.send(Server.wearing.join(charted.code))
  _ = user.send(first_save(charted.revision_id, measured_report("M", 108, 90)))

  trial = open_trial(admin, "Coat for {name}")
  every_zone = Zone.all.map(zone => Area { name: zone.label, zone })
  for sheet in [Sheet { ..small_sheet(), areas: every_zone }, small_sheet()] {
    helpers.set_sheet(admin, trial.revision_id, sheet)
  }

  for is_open in [false, true] { helpers.set_open(admin, trial.revision_id, is_open) }
  user.send(Server.wearing.join(trial.code))
  var answers = report("M")
  answers.ratings[0].note = "A note by {name}"
  _ = user.send(first_save(trial.revision_id, answers))

  Customer {
    people: [user],
    staff: [copy admin, copy clerk],  // They may see every user's data.
    staff_only: [
      "/_calls/people/*", "/_calls/results/*", "/_calls/review/*", "/_calls/revisions/*",
      "/_calls/trials/create", "/_calls/trials/one", "/_calls/trials/update",
      "/_calls/trials/replace_code", "/_calls/trials/delete",
    ],
    refused: [(signed_out, "/_calls/account/my_name"), (clerk, only_for_admins)],
    leavers: [(leaver, admin.new_call(Server.people.set_disabled(leaver_id, true)))],
  }
}
