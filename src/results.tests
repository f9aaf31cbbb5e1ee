import tasks
import server/scenarios
import ../share/verdict { Finding }
import ./account { signed_in }
import ./helpers { first_save, open_trial, report, wearer_on, worn_trial }
import ./main { play }

with scenarios

test "each area is counted by size and judged" {
  play(() => {
    cutter = signed_in("admin")
    shown = cutter.send(Server.results.of_revision(worn_trial(cutter).revision_id))
    expect shown.sizes.map(size => size.wearers) == [3, 4, 3, 2]
    expect shown.areas[0].tallies.map(it => (it.tight, it.right, it.loose))
      == [(3, 0, 0), (2, 1, 1), (2, 1, 0), (0, 2, 0)]
    expect shown.areas.map(area => area.verdict) == [
      :flawed([Finding { complaint: :tight, spread: :every_size }]),
      :flawed([Finding { complaint: :loose, spread: :small_end }]),
      :flawed([Finding { complaint: :tight, spread: :one_size }]),
    ]
  })
}

test "wearers who report at once all count, and only for the revision that they wore" {
  play(() => {
    cutter = signed_in("admin")
    trial = open_trial(cutter)
    second = helpers.open_next_revision(cutter, trial)
    crew = ["ann", "bo", "cy"].map(name => wearer_on(trial, name))

    // Each of them sends theirs twice.
    _ = tasks.map_index(6, i => crew[i % 3].post_call(first_save(trial.revision_id, report("M"))))
    expect cutter.send(Server.results.of_revision(trial.revision_id)).sizes.map(it => it.wearers)
      == [0, 3, 0, 0]
    expect cutter.send(Server.results.of_revision(second)).sizes.all(it => it.wearers == 0)
    expect crew[0].send(Server.results.of_revision(trial.revision_id)) fails e
      and e.kind is :forbidden
  })
}
