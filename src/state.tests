// These tests break each rule in state.stet on purpose. The mutations never do, so nothing else
// would notice if a rule were weakened or removed. Each names the rule that has to refuse the edit,
// so that another can't stand in for it.
import ../share/size_chart { body }
import ./helpers { measured_report, report, small_sheet }

const cutter = Role.cutter.rank()
const admin = Role.admin.rank()

fn revision(number: Int, status: Status) -> Revision {
  Revision { trial_id: "trial", number, sheet: small_sheet(), status }
}

fn fitting(owner: Str, size: Str = "M") -> Private<Fitting> {
  Private(owner, Fitting { report: report(size), saved_at: Moment.epoch() })
}

// Ann and Bo are on a trial with two open revisions and a closed one. Ann has worn the first and
// the closed one, and her fitting of the first has been set aside. Another trial has only a draft.
fn usual_state() -> State {
  var db = State {}
  db.trials.insert("trial", Trial { details: TrialDetails { name: "Turnout coat" }, code: "1" })
  db.revisions.insert("first", revision(1, :open))
  db.revisions.insert("second", revision(2, :open))
  db.revisions.insert("closed", revision(3, :closed))
  for name in ["ann", "bo"] { db.wearers.insert(("trial", name), Moment.epoch()) }
  for id in ["first", "closed"] { db.fittings.insert((id, "ann"), fitting("ann")) }
  db.set_aside.insert(("first", "ann"), "No liner")
  db.trials.insert("new", Trial { details: TrialDetails { name: "Rescue jacket" }, code: "3" })
  db.revisions.insert("draft", Revision { ..revision(1, :draft), trial_id: "new" })
  db
}

// Returns the first rule that stops `user_id` from making this edit, or none if it's allowed.
fn refusal(
  user_id: Str,
  role: Int = 0,
  before: State = usual_state(),
  make_edit: fn(edit State),
) -> Text? {
  var after = copy before, tx = saved_state.fake_tx(user_id, Moment.epoch(), role)
  make_edit(edit after)
  saved_state.run_rules(before, after, edit tx)
  tx.broken_rule.map(rule => Text(rule.text()))
}

test "only a cutter can set someone else's name" {
  expect refusal("ann", db => db.names.put("ann", "Ann")) is none
  expect refusal("bo", cutter, db => db.names.put("ann", "Ann")) is none
  expect refusal("bo", db => db.names.put("ann", "Ann"))
    == "only a cutter can set someone else's name"
}

test "only a cutter changes a trial" {
  rule = "only a cutter changes a trial or a revision"
  other = Trial { details: TrialDetails { name: "Wildland shell" }, code: "2" }
  id = each("trial", "another")
  expect refusal("cat", cutter, db => db.trials.put(id, other)) is none
  expect refusal("ann", db => db.trials.put(id, other)) == rule
  expect refusal("ann", db => db.trials.remove("trial")) == rule
}

test "only a cutter changes a revision" {
  closed = revision(1, :closed)
  expect refusal("cat", cutter, db => db.revisions.put("first", closed)) is none
  expect refusal("ann", db => db.revisions.put("first", closed))
    == "only a cutter changes a trial or a revision"
}

test "nobody is put on a trial by someone else, and a cutter doesn't join one" {
  di = (Text("trial"), Text("di"))
  now = Moment.epoch()
  expect refusal("di", db => db.wearers.put(di, now)) is none
  expect refusal("cat", each(0, admin), db => db.wearers.put(di, now))
    == "nobody is put on a trial by someone else"
  expect refusal("di", each(cutter, admin), db => db.wearers.put(di, now))
    == "a cutter doesn't join a trial"
}

test "a wearer stays on a trial for as long as it exists" {
  expect refusal(each("bo", "cat"), cutter, db => db.wearers.remove(("trial", "bo")))
    == "a wearer stays on a trial for as long as it exists"
}

test "only its wearer saves or withdraws a fitting, even among admins" {
  rule = "only its wearer saves or withdraws a fitting"
  expect refusal("ann", db => db.fittings.put(("first", "ann"), fitting("ann", "L"))) is none
  expect refusal("ann", db => db.fittings.remove(("first", "ann"))) is none
  expect refusal("bo", admin, db => db.fittings.remove(("first", "ann"))) == rule
  expect refusal("ann", db => db.fittings.put(("first", "bo"), fitting("bo"))) == rule
  expect refusal("ann", db => db.fittings.put(("first", "ann"), fitting("bo"))) == rule
}

test "a fitting only changes on an open revision of its wearer's trial" {
  rule = "a fitting only changes on an open revision of its wearer's trial"
  expect refusal("bo", db => db.fittings.put(("closed", "bo"), fitting("bo"))) == rule
  expect refusal("ann", db => db.fittings.remove(("closed", "ann"))) == rule
  expect refusal("di", db => db.fittings.put(("first", "di"), fitting("di"))) == rule
}

test "a fitting has its revision's size, its areas in their order, and no stray measurements" {
  ratings = report("M").ratings
  wrong = each(
    report("9XL"),
    Report { size: "M", ratings: ratings.reversed() },
    Report { size: "M", ratings: [ratings[0], ratings[1]] },
    Report { size: "M", ratings, measurements: body(100, 86) },
  )
  stored = Private("bo", Fitting { report: wrong, saved_at: Moment.epoch() })
  expect refusal("bo", db => db.fittings.put(("first", "bo"), stored))
    == "a fitting has its revision's size and areas"
}

test "a fitting isn't moved to another revision" {
  expect refusal("ann", db => db.fittings.put(("second", "ann"), fitting("ann"))) is none
  moving = refusal("ann", db => {
    db.fittings.remove(("first", "ann"))
    db.fittings.put(("second", "ann"), fitting("ann"))
  })

  expect moving == "a fitting isn't moved to another revision"
}

test "a revision that has a fitting stays as it was worn" {
  (rule, worn) = ("a revision that has a fitting stays as it was worn", revision(1, :open))
  sheet = each(
    Sheet { ..worn.sheet, sizes: ["S", "M"] },
    Sheet { ..worn.sheet, areas: [worn.sheet.areas[0]] },
    Sheet { ..worn.sheet, chart: helpers.even_chart(worn.sheet.sizes) },
  )
  unworn = Revision { ..revision(2, :open), sheet }
  expect refusal("cat", cutter, db => db.revisions.put("second", unworn)) is none
  expect refusal("cat", cutter, db => db.revisions.put("first", Revision { ..worn, sheet })) == rule
  expect refusal("cat", cutter, db => db.revisions.remove("first")) == "only a draft is deleted"
}

test "a revision keeps its trial and its number, whether it's been worn or not" {
  (id, number) = each(("first", 1), ("second", 2))
  moved = each(revision(7, :open), Revision { ..revision(number, :open), trial_id: "new" })
  expect refusal("cat", cutter, db => db.revisions.put(id, moved))
    == "a revision keeps its trial and its number"
}

test "a revision starts as a draft, and never becomes one again" {
  rule = "a revision starts as a draft, and never becomes one again"
  opened = revision(4, each(:open, :closed))
  expect refusal("cat", cutter, db => db.revisions.put("next", revision(4, :draft))) is none
  expect refusal("cat", cutter, db => db.revisions.put("next", opened)) == rule
  expect refusal("cat", cutter, db => db.revisions.put("second", revision(2, :draft))) == rule
  expect refusal("cat", cutter, db => db.revisions.put("closed", revision(3, :draft))) == rule
}

test "a trial has one draft at a time" {
  rule = "a trial has one draft at a time"
  another = Revision { ..revision(2, :draft), trial_id: "new" }
  expect refusal("cat", cutter, db => db.revisions.put("next", another)) == rule
  adding_two = refusal("cat", cutter, db => {
    for number in [4, 5] { db.revisions.put("{number}", revision(number, :draft)) }
  })

  expect adding_two == rule
}

test "only a draft is deleted, or a trial that has nothing but a draft" {
  expect refusal("cat", cutter, db => db.revisions.remove("second")) == "only a draft is deleted"
  deleting_new = refusal("cat", cutter, db => {
    db.revisions.remove("draft")
    db.trials.remove("new")
  })

  expect deleting_new is none
  expect refusal("cat", cutter, db => db.trials.remove("trial"))
    == "a trial is only deleted if it has nothing but a draft"
}

test "only a cutter sets a fitting aside, or counts it again" {
  rule = "only a cutter sets a fitting aside, or counts it again"
  expect refusal("cat", cutter, db => db.set_aside.put(("closed", "ann"), "No liner")) is none
  expect refusal("cat", cutter, db => db.set_aside.remove(("first", "ann"))) is none
  expect refusal("bo", db => db.set_aside.put(("closed", "ann"), "No liner")) == rule
  expect refusal("ann", db => db.set_aside.remove(("first", "ann"))) == rule
}

test "setting aside outlasts a withdrawal or a correction, even by a wearer who is now a cutter" {
  rule = "only a fitting that stays as it is can be set aside or counted again"
  key = (Text("first"), Text("ann"))
  is_withdrawn = each(true, false)
  lifting = refusal("ann", cutter, db => {
    if is_withdrawn { db.fittings.remove(key) } else { db.fittings.put(key, fitting("ann", "L")) }
    db.set_aside.remove(key)
  })

  expect lifting == rule
  expect refusal("cat", cutter, db => db.set_aside.put(("first", "bo"), "No liner")) == rule
}

fn measured_fitting(report: Report) -> Private<Fitting> {
  Private("ann", Fitting { report, saved_at: Moment.epoch() })
}

// Here the second revision has a chart, and Ann's fitting of it is off the chart and counted
// anyway.
fn state_with_one_counted_anyway() -> State {
  var db = usual_state()
  db.revisions.put("second", Revision { ..revision(2, :open), sheet: helpers.charted_sheet() })
  db.fittings.insert(("second", "ann"), measured_fitting(measured_report("M", 108, 90)))
  db.counted_anyway.insert(("second", "ann"), Moment.epoch())
  db
}

test "only a cutter counts a fitting anyway or takes that back, and only on one that's there" {
  rule = "only a cutter counts a fitting anyway, or takes that back"
  (before, now) = (state_with_one_counted_anyway(), Moment.epoch())
  expect refusal("cat", cutter, db => db.counted_anyway.put(("closed", "ann"), now)) is none
  expect refusal("ann", db => db.counted_anyway.put(("first", "ann"), now)) == rule
  expect refusal("cat", cutter, db => db.counted_anyway.put(("first", "bo"), now)) == rule
  expect refusal("cat", cutter, before, db => db.counted_anyway.remove(("second", "ann"))) is none
  expect refusal(each("ann", "bo"), 0, before, db => db.counted_anyway.remove(("second", "ann")))
    == rule
}

test "a fitting is counted anyway just until its size or measurements change" {
  key = (Text("second"), Text("ann"))
  (corrected, is_to_end) = each<(Report?, Bool)>(
    (some(measured_report("M", 108, 90, "T")), false),
    (some(measured_report("S", 108, 90)), true),
    (some(measured_report("M", 108, 90.01)), true),
    (none, true),
  )
  for is_ended in [true, false] {
    refused = refusal("ann", 0, state_with_one_counted_anyway(), db => {
      match corrected {
        some(report) => db.fittings.put(key, measured_fitting(report))
        none => db.fittings.remove(key)
      }

      if is_ended { db.counted_anyway.remove(key) }
    })

    expect refused
      == if is_ended != is_to_end {
        some("a fitting is counted anyway just until its size or measurements change")
      } else {
        none
      }
  }
}
