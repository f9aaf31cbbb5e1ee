import calls { Edit }
import server/scenarios
import ./account { signed_in }
import ./fittings
import ./helpers { first_save, open_trial, report, wearer_on }
import ./main { play }
import ./results
import ./wearing

with scenarios

test "a fitting that's set aside stays out, even if it's sent afresh, until a cutter counts it" {
  play(() => {
    cutter = signed_in("admin")
    trial = open_trial(cutter)
    (ann, id) = (wearer_on(trial, "ann"), trial.revision_id)
    _ = ann.send(first_save(id, report("S")))
    cutter.send(
      Server.review.set_aside(id, Seen.of(cutter.send(Server.review.list(id))[0]), "No liner")
    )
    ann.send(Server.fittings.withdraw(id, Seen.of(report("S"))))
    _ = ann.send(first_save(id, report("S")))
    expect cutter.send(Server.results.of_revision(id)).sizes[0].wearers == 0
    expect ann.send(Server.wearing.my_jacket(id)).revision.set_aside == "No liner"

    counting = Server.review.count_again(id, Seen.of(cutter.send(Server.review.list(id))[0]))
    expect ann.send(counting) fails e and e.kind is :forbidden
    expect ann.send(Server.review.list(id)) fails e and e.kind is :forbidden
    cutter.send(counting)
    expect cutter.send(Server.results.of_revision(id)).sizes[0].wearers == 1
  })
}

test "a fitting isn't set aside if its wearer has corrected or withdrawn it meanwhile" {
  play(() => {
    cutter = signed_in("admin")
    trial = open_trial(cutter)
    (ann, id) = (wearer_on(trial, "ann"), trial.revision_id)
    _ = ann.send(first_save(id, report("S")))
    late =
      Server.review.set_aside(id, Seen.of(cutter.send(Server.review.list(id))[0]), "Wrong size")
    _ = ann.send(Server.fittings.save(id, Edit.of(some(report("S")), some(report("M")))))
    expect cutter.send(late) fails e and e.code == "changed_elsewhere"
    ann.send(Server.fittings.withdraw(id, Seen.of(report("M"))))
    expect cutter.send(late) fails e and e.message == "Its wearer has withdrawn that fitting."
  })
}
