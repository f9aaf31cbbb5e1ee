import tasks
import server/scenarios { TestClient }
import ../share/verdict { Finding }
import ./account { signed_in }
import ./helpers { TestTrial, first_save, open_trial, report, wearer_on }
import ./main { play }

with scenarios

// The shoulders are tight throughout, the cuffs are loose in S and M, and the waist is tight in M.
// XL has only two wearers, whose answers would change all three verdicts if they counted.
pub fn worn_trial(cutter: TestClient) -> TestTrial {
  trial = open_trial(cutter)
  var anns = report("S", "RTR", cuffs: "LLL")
  anns.ratings[0].note = "Pulls at the seam"
  for (name, answers) in [
    ("ann", anns),
    ("bo", report("S", "TTT", cuffs: "LRR")),
    ("cy", report("S", "LLT", cuffs: "RRL", waist: "RRT")),
    ("di", report("M", "RTT", cuffs: "LRR", waist: "TRR")),
    ("ed", report("M", "RTR", cuffs: "LLR", waist: "TTT")),
    ("flo", report("M", "RRR", cuffs: "LLT", waist: "RRT")),
    ("gus", report("M", "LRR")),
    ("hal", report("L", "RTR")),
    ("ivy", report("L", "RRT", waist: "LRR")),
    ("jo", report("L", "RRR")),
    ("kim", report("XL", "RRR", cuffs: "LLL", waist: "TTT")),
    ("lee", report("XL", "RRR", cuffs: "LLL", waist: "TTT")),
  ] {
    _ = wearer_on(trial, name).send(first_save(trial.revision_id, answers))
  }

  trial
}

test "each area is counted by size and judged" {
  play(() => {
    cutter = signed_in("admin")
    shown = cutter.send(Server.results.of_revision(worn_trial(cutter).revision_id))
    expect shown.sizes.map(size => size.wearers) == [3, 4, 3, 2]
    expect shown.areas[0].tallies.map(it => (it.tight, it.right, it.loose))
      == [(3, 0, 0), (2, 1, 1), (2, 1, 0), (0, 2, 0)]
    expect shown.areas.map(area => area.verdict) == [
      :flawed([Finding { complaint: :tight, spread: :every_size }]),
      :flawed([Finding { complaint: :loose, spread: :small_end }]),
      :flawed([Finding { complaint: :tight, spread: :one_size }]),
    ]
  })
}

test "wearers who report at once all count, and only for the revision that they wore" {
  play(() => {
    cutter = signed_in("admin")
    trial = open_trial(cutter)
    second = helpers.open_next_revision(cutter, trial)
    crew = ["ann", "bo", "cy"].map(name => wearer_on(trial, name))

    // Each of them sends theirs twice.
    _ = tasks.map_index(6, i => crew[i % 3].post_call(first_save(trial.revision_id, report("M"))))
    expect cutter.send(Server.results.of_revision(trial.revision_id)).sizes.map(it => it.wearers)
      == [0, 3, 0, 0]
    expect cutter.send(Server.results.of_revision(second)).sizes.all(it => it.wearers == 0)
    expect crew[0].send(Server.results.of_revision(trial.revision_id)) fails e
      and e.kind is :forbidden
  })
}
