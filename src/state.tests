// These tests break each rule in `State.rules` on purpose. The mutations never do, so nothing else
// would notice if a rule were weakened or removed.
import ../share/jacket

fn revision(number: Int, status: Status) -> Revision {
  Revision { trial_id: "trial", number, sheet: jacket.usual_sheet(), status }
}

// Returns whether the rules let `user_id` make this edit, starting from a State with one open
// revision.
fn is_allowed(user_id: Str, role: Int = 0, make_edit: fn(edit State)) -> Bool {
  var before = State {}
  before.trials.insert("trial", Trial { details: TrialDetails { name: "Turnout coat" }, code: "1" })
  before.revisions.insert("first", revision(1, :open))
  var after = copy before, tx = saved_state.fake_tx(user_id, Moment.epoch(), role)
  make_edit(edit after)
  saved_state.run_rules(before, after, edit tx)
  tx.broken_rule is none  // It's an Error, whose text() is the rule's message, or else its name.
}

test "only a cutter can set someone else's name" {
  expect is_allowed("ann", current => current.names.put("ann", "Ann"))
  expect not is_allowed("bo", current => current.names.put("ann", "Ann"))
  expect is_allowed("bo", Role.cutter.rank(), current => current.names.put("ann", "Ann"))
}

test "only a cutter changes a trial" {
  other = Trial { details: TrialDetails { name: "Wildland shell" }, code: "2" }
  id = each("trial", "another")
  expect is_allowed("cat", Role.cutter.rank(), current => current.trials.put(id, other))
  expect not is_allowed("ann", current => current.trials.put(id, other))
  expect not is_allowed("ann", current => current.trials.remove("trial"))
}

test "only a cutter changes a revision" {
  closed = revision(1, :closed)
  expect is_allowed("cat", Role.cutter.rank(), current => current.revisions.put("first", closed))
  expect not is_allowed("ann", current => current.revisions.put("first", closed))
}

test "nobody is put on a trial by someone else" {
  expect is_allowed("di", current => current.wearers.put(("trial", "di"), Moment.epoch()))
  expect not is_allowed(
    "cat",
    Role.admin.rank(),
    current => current.wearers.put(("trial", "di"), Moment.epoch()),
  )
}
