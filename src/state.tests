// These tests break each rule in `State.rules` on purpose. The mutations never do, so nothing else
// would notice if a rule were weakened or removed.
import ./helpers { report, small_sheet }

fn revision(number: Int, status: Status) -> Revision {
  Revision { trial_id: "trial", number, sheet: small_sheet(), status }
}

fn fitting(owner: Str, size: Str = "M") -> Private<Fitting> {
  Private(owner, Fitting { report: report(size), saved_at: Moment.epoch() })
}

// Returns whether the rules let `user_id` make this edit. Ann and Bo are on a trial with two open
// revisions and a closed one, and Ann has worn the first and the closed one.
fn is_allowed(user_id: Str, role: Int = 0, make_edit: fn(edit State)) -> Bool {
  var before = State {}
  before.trials.insert("trial", Trial { details: TrialDetails { name: "Turnout coat" }, code: "1" })
  before.revisions.insert("first", revision(1, :open))
  before.revisions.insert("second", revision(2, :open))
  before.revisions.insert("closed", revision(3, :closed))
  for name in ["ann", "bo"] { before.wearers.insert(("trial", name), Moment.epoch()) }
  for id in ["first", "closed"] { before.fittings.insert((id, "ann"), fitting("ann")) }
  var after = copy before, tx = saved_state.fake_tx(user_id, Moment.epoch(), role)
  make_edit(edit after)
  saved_state.run_rules(before, after, edit tx)
  tx.broken_rule is none  // It's an Error, whose text() is the rule's message, or else its name.
}

test "only a cutter can set someone else's name" {
  expect is_allowed("ann", current => current.names.put("ann", "Ann"))
  expect not is_allowed("bo", current => current.names.put("ann", "Ann"))
  expect is_allowed("bo", Role.cutter.rank(), current => current.names.put("ann", "Ann"))
}

test "only a cutter changes a trial" {
  other = Trial { details: TrialDetails { name: "Wildland shell" }, code: "2" }
  id = each("trial", "another")
  expect is_allowed("cat", Role.cutter.rank(), current => current.trials.put(id, other))
  expect not is_allowed("ann", current => current.trials.put(id, other))
  expect not is_allowed("ann", current => current.trials.remove("trial"))
}

test "only a cutter changes a revision" {
  closed = revision(1, :closed)
  expect is_allowed("cat", Role.cutter.rank(), current => current.revisions.put("first", closed))
  expect not is_allowed("ann", current => current.revisions.put("first", closed))
}

test "nobody is put on a trial by someone else" {
  expect is_allowed("di", current => current.wearers.put(("trial", "di"), Moment.epoch()))
  expect not is_allowed(
    "cat",
    Role.admin.rank(),
    current => current.wearers.put(("trial", "di"), Moment.epoch()),
  )
}

test "only its wearer saves or withdraws a fitting, even among admins" {
  expect is_allowed("ann", current => current.fittings.put(("first", "ann"), fitting("ann", "L")))
  expect is_allowed("ann", current => current.fittings.remove(("first", "ann")))
  expect not is_allowed(
    "bo",
    Role.admin.rank(),
    current => current.fittings.remove(("first", "ann")),
  )
  expect not is_allowed("ann", current => current.fittings.put(("first", "bo"), fitting("bo")))
  expect not is_allowed("ann", current => current.fittings.put(("first", "ann"), fitting("bo")))
}

test "a fitting only changes on an open revision of its wearer's trial" {
  expect not is_allowed("bo", current => current.fittings.put(("closed", "bo"), fitting("bo")))
  expect not is_allowed("ann", current => current.fittings.remove(("closed", "ann")))
  expect not is_allowed("di", current => current.fittings.put(("first", "di"), fitting("di")))
}

test "a fitting has its revision's size" {
  expect not is_allowed(
    "bo",
    current => current.fittings.put(("first", "bo"), fitting("bo", "9XL")),
  )
}

test "a fitting isn't moved to another revision" {
  expect is_allowed("ann", current => current.fittings.put(("second", "ann"), fitting("ann")))
  expect not is_allowed("ann", current => {
    current.fittings.remove(("first", "ann"))
    current.fittings.put(("second", "ann"), fitting("ann"))
  })
}

test "a revision that has a fitting stays as it was worn" {
  (cutter, worn) = (Role.cutter.rank(), revision(1, :open))
  changed = each(
    Revision { ..worn, number: 7 },
    Revision { ..worn, trial_id: "another" },
    Revision { ..worn, sheet: Sheet { ..worn.sheet, sizes: ["S", "M"] } },
    Revision { ..worn, sheet: Sheet { ..worn.sheet, areas: [worn.sheet.areas[0]] } },
  )
  expect is_allowed("cat", cutter, current => current.revisions.put("second", changed))
  expect not is_allowed("cat", cutter, current => current.revisions.put("first", changed))
  expect not is_allowed("cat", cutter, current => current.revisions.remove("first"))
}

test "only a cutter says which fittings count" {
  expect is_allowed(
    "cat",
    Role.cutter.rank(),
    current => current.set_aside.put(("first", "ann"), "No liner"),
  )
  expect not is_allowed("bo", current => current.set_aside.put(("first", "ann"), "No liner"))
}
