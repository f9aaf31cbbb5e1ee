import tasks
import server/scenarios { anonymous, kill, start }
import ../share/jacket { Sheet }
import ../share/size_chart { Measured, SizeChart, body, usual_chart }
import ./account { joined, signed_in }
import ./helpers {
  charted_sheet, charted_trial, first_save, measured_report, open_trial, report, saved_report,
  small_sheet, wear, wearer_on,
}
import ./main { play }
import ./revisions

with scenarios

test "a fitting stays with the revision that was worn, through a new one and a restart" {
  play(() => {
    cutter = signed_in("admin")
    trial = open_trial(cutter)
    ann = wearer_on(trial, "ann")
    _ = ann.send(first_save(trial.revision_id, report("M", "RTR")))
    second = cutter.send(Server.revisions.add(trial.id))
    helpers.set_sheet(cutter, second, Sheet { ..small_sheet(), sizes: ["38", "40"] })
    helpers.set_open(cutter, second, true)
    expect saved_report(ann, second) is none

    _ = ann.send(first_save(second, report("40", "RRR")))
    kill()
    start([])
    expect saved_report(ann, trial.revision_id) == report("M", "RTR")
    expect saved_report(ann, second) == report("40", "RRR")
  })
}

test "sizes and areas are fixed by the first fitting" {
  play(() => {
    cutter = signed_in("admin")
    trial = open_trial(cutter)
    wear(trial, "ann", report("M"))
    sheet = small_sheet()
    for changed in [
      Sheet { ..sheet, sizes: ["XL", "L", "M", "S"] },
      Sheet { ..sheet, areas: [sheet.areas[0]] },
    ] {
      expect helpers.set_sheet(cutter, trial.revision_id, changed) fails e
        and e.message.contains("Start a new revision")
    }

    helpers.set_sheet(cutter, trial.revision_id, Sheet { ..sheet, changes: "First cut" })
  })
}

test "a chart can't be added after the first fitting" {
  play(() => {
    cutter = signed_in("admin")
    trial = open_trial(cutter)
    wear(trial, "ann", report("M"))
    charted = Sheet { ..small_sheet(), chart: helpers.even_chart(small_sheet().sizes) }
    expect helpers.set_sheet(cutter, trial.revision_id, charted) fails e
      and e.message.contains("a size chart can't be added")
  })
}

test "a chart can't be changed or removed after the first fitting" {
  play(() => {
    cutter = signed_in("admin")
    trial = charted_trial(cutter)
    id = trial.revision_id
    wear(trial, "ann", measured_report("M", 100, 86))
    var wider = usual_chart()
    wider.measurements[0].ranges[1].high = 108
    for chart in [none, some(wider), some(SizeChart { ..usual_chart(), unit: :inches })] {
      expect helpers.set_sheet(cutter, id, Sheet { ..charted_sheet(), chart }) fails e
        and e.message.contains("can't be added, changed or removed")
    }

    helpers.set_sheet(cutter, id, Sheet { ..charted_sheet(), changes: "First cut" })
  })
}

test "a fitting needs just the chart's measurements, in its unit and within the limits" {
  play(() => {
    cutter = signed_in("admin")
    trial = charted_trial(cutter)
    (ann, id, valid) = (wearer_on(trial, "ann"), trial.revision_id, measured_report("M", 100, 86))
    (chest, waist) = (valid.measurements[0], valid.measurements[1])
    wrong_lists: List<List<Measured>> = [
      [],
      [chest],
      [chest, chest],
      [chest, waist, waist],
      body(40, 34, :inches),
    ]
    for wrong in wrong_lists {
      expect ann.send(first_save(id, Report { ..valid, measurements: wrong })) fails e
        and e.message.contains("Check your measurements")
    }

    call = ann.new_call(first_save(id, valid))
    for length in ["0", "-100", "300.01", "96.125"] {
      expect helpers.send_altered(call, `"length":100.00`, "\"length\":{length}").status() == 400
    }

    expect saved_report(ann, id) is none
    helpers.set_sheet(cutter, id, helpers.shoulders_sheet())
    expect ann.send(first_save(id, valid)) fails e and e.kind is :invalid
    helpers.set_sheet(cutter, id, charted_sheet())
    expect helpers.send_altered(call, `"length":100.00`, `"length":300`).status() == 200
    expect saved_report(ann, id) == measured_report("M", 300, 86)
  })
}

test "a chart that changes as the first fitting arrives never ends up with one in another unit" {
  play(() => {
    cutter = signed_in("admin")
    trial = charted_trial(cutter)
    (ann, id) = (wearer_on(trial, "ann"), trial.revision_id)
    in_inches = charted_sheet(SizeChart { ..usual_chart(), unit: :inches })
    both = [
      ann.new_call(first_save(id, measured_report("M", 100, 86))),
      cutter.new_call(Server.revisions.update(id, Edit.of(charted_sheet(), in_inches))),
    ]
    first = each(0, 1)
    expect tasks.map_index(2, i => both[(first + i) % 2].send()).count(it => it.status() == 200)
      == 1
    expect (saved_report(ann, id) is none) == (helpers.saved_sheet(cutter, id) == in_inches)
  })
}

test "a fitting needs one of the sizes, and each area exactly once" {
  play(() => {
    trial = open_trial(signed_in("admin"))
    (ann, ratings) = (wearer_on(trial, "ann"), report("M").ratings)
    for wrong in [
      report("9XL"),
      Report { size: "M", ratings: [ratings[0], ratings[1]] },
      Report { size: "M", ratings: [ratings[0], ratings[0], ratings[2]] },
      Report { size: "M", ratings: ratings + ratings },
    ] {
      expect ann.send(first_save(trial.revision_id, wrong)) fails e and e.kind is :invalid
    }
  })
}

test "strangers can't report on a revision, and nobody can on a draft" {
  play(() => {
    cutter = signed_in("admin")
    trial = open_trial(cutter)
    saving = first_save(trial.revision_id, report("M"))
    expect anonymous().send(saving) fails e and e.kind is :signed_out
    expect joined("mal").send(saving) fails e and e.kind is :not_found
    expect cutter.send(saving) fails e and e.kind is :not_found

    (ann, draft) = (wearer_on(trial, "ann"), cutter.send(Server.revisions.add(trial.id)))
    expect ann.send(first_save(draft, report("M"))) fails e and e.kind is :not_found
    expect saved_report(ann, draft) fails e and e.kind is :not_found
  })
}

test "a closed revision's fittings can be read, but not changed or withdrawn" {
  play(() => {
    cutter = signed_in("admin")
    trial = open_trial(cutter)
    (ann, id) = (wearer_on(trial, "ann"), trial.revision_id)
    _ = ann.send(first_save(id, report("M")))
    helpers.set_open(cutter, id, false)
    withdrawing = Server.fittings.withdraw(id, Seen.of(report("M")))
    expect ann.send(withdrawing) fails e and e.message.contains("has been closed")
    expect ann.send(Server.fittings.save(id, Edit.of(some(report("M")), some(report("L"))))) fails e
      and e.message.contains("has been closed")
    expect saved_report(ann, id) == report("M")

    helpers.set_open(cutter, id, true)
    ann.send(withdrawing)
    expect saved_report(ann, id) is none
  })
}

test "of two devices that send a first fitting at once, one is refused" {
  play(() => {
    trial = open_trial(signed_in("admin"))
    (ann, reports) = (wearer_on(trial, "ann"), [report("M"), report("L")])
    replies = tasks.map_index(2, i => ann.post_call(first_save(trial.revision_id, reports[i])))
    expect replies.count(reply => reply.status() == 200) == 1
    loser = if replies[0].status() == 200 { 1 } else { 0 }
    expect saved_report(ann, trial.revision_id) == reports[1 - loser]
    expect ann.send(Server.fittings.withdraw(trial.revision_id, Seen.of(reports[loser]))) fails e
      and e.code == "changed_elsewhere"
  })
}

test "a fitting that's sent again is saved, even if the server crashed or its disk failed" {
  set_time_limit(3m)
  play(() => {
    trial = open_trial(signed_in("admin"))
    ann = wearer_on(trial, "ann")
    (same_call, saving) =
      (ann.with_header("idempotency-key", "k1"), first_save(trial.revision_id, report("M")))
    _ = simulate(() => same_call.post_call(saving))
    expect same_call.send(saving) == report("M")
    expect saved_report(ann, trial.revision_id) == report("M")
  })
}
