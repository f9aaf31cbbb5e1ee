import calls { Edit, Seen }
import server/access_test { Customer }
import server/scenarios { anonymous }
import server/two_worlds
import ./account { joined, signed_in }
import ./fittings
import ./helpers { first_save, open_trial, report, wearer_on }
import ./main { play }
import ./people { invited }
import ./wearing

// This fails if a user can see or change what's another's, or use what's only for staff. It finds
// each export by itself.
test "each route keeps users apart" with scenarios {
  set_time_limit(5m)
  access_test.run(play, set_up_users, [
    :shared("/_calls/account/join"),
    :shared("/_calls/reset/*"),
    :shared_input("/_calls/wearing/join", "code"),  // A code works for whoever has it.
  ])
}

// The test above lets a `:shared` route send anything. This one plays a scene twice, changing only
// a secret, and fails if any route then sends an outsider something different.
test "only a cutter can tell what someone's email address is" with scenarios {
  set_time_limit(5m)
  two_worlds.run(play, worlds => {
    (admin, (bo, _)) = (signed_in("admin"), invited("bo"))
    _ = worlds.secretly_either(
      owner: admin,
      outsiders: [bo, anonymous()],
      () => admin.post_call(Server.people.invite("Ann", "ann@example.com", :firefighter)),
      () => admin.post_call(Server.people.invite("Ann", "amy@example.com", :firefighter)),
    )
  })
}

test "nothing tells a wearer that someone else on their trial has sent a fitting" with scenarios {
  set_time_limit(5m)
  two_worlds.run(play, worlds => {
    trial = open_trial(signed_in("admin"))
    (ann, bo, id) = (wearer_on(trial, "ann"), wearer_on(trial, "bo"), trial.revision_id)
    _ = worlds.secretly(
      owner: ann,
      outsiders: [copy bo, anonymous()],
      () => ann.post_call(first_save(id, report("XL", waist: "TTT"))),
    )

    _ = bo.send(first_save(id, report("XL")))
    bo.send(Server.fittings.withdraw(id, Seen.of(report("XL"))))
  })
}

// List what a lower role may use after `except`, so that a route that's added later is refused too.
const only_for_admins = """
  /_calls/people/* except /_calls/people/list /_calls/people/invite /_calls/people/withdraw
  /_calls/people/set_disabled
  """

// This is called for each of two users, on one server. If the test can't make an export work, it
// prints a line to add here, and a release waits for that.
fn set_up_users(name: Str) -> Customer {
  (user, signed_out, admin) = (joined(name), joined("old-{name}"), signed_in("admin"))
  expect signed_out.post("/_calls/sign_out", "").status() == 204
  ((clerk, _), (leaver, leaver_id)) =
    (invited("clerk-{name}", :cutter), invited("left-{name}", :cutter))

  trial = open_trial(admin, "Coat for {name}")
  for is_open in [false, true] { helpers.set_open(admin, trial.revision_id, is_open) }
  user.send(Server.wearing.join(trial.code))
  var answers = report("M")
  answers.ratings[0].note = "A note by {name}"
  _ = user.send(first_save(trial.revision_id, answers))

  Customer {
    people: [user],
    staff: [copy admin, copy clerk],  // They may see every user's data.
    staff_only: [
      "/_calls/people/*", "/_calls/results/*", "/_calls/review/*", "/_calls/revisions/*",
      "/_calls/trials/create", "/_calls/trials/one", "/_calls/trials/update",
      "/_calls/trials/replace_code", "/_calls/trials/delete",
    ],
    refused: [(signed_out, "/_calls/account/my_name"), (clerk, only_for_admins)],
    leavers: [(leaver, admin.new_call(Server.people.set_disabled(leaver_id, true)))],
  }
}
