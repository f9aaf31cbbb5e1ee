import calls { Edit }
import tasks
import server/scenarios { kill, start }
import ./account { signed_in }
import ./fittings
import ./helpers { first_save, measured_report, open_trial, report, seen_fitting, wear, wearer_on }
import ./main { play }
import ./results
import ./wearing

with scenarios

test "a fitting that's set aside stays out, even if it's sent afresh, until a cutter counts it" {
  play(() => {
    cutter = signed_in("admin")
    trial = open_trial(cutter)
    (ann, id) = (wearer_on(trial, "ann"), trial.revision_id)
    _ = ann.send(first_save(id, report("S")))
    cutter.send(
      Server.review.set_aside(id, Seen.of(cutter.send(Server.review.list(id))[0]), "No liner")
    )
    ann.send(Server.fittings.withdraw(id, Seen.of(report("S"))))
    _ = ann.send(first_save(id, report("S")))
    expect cutter.send(Server.results.of_revision(id)).sizes[0].wearers == 0
    expect ann.send(Server.wearing.my_jacket(id)).revision.set_aside == "No liner"

    counting = Server.review.count_again(id, Seen.of(cutter.send(Server.review.list(id))[0]))
    expect ann.send(counting) fails e and e.kind is :forbidden
    expect ann.send(Server.review.list(id)) fails e and e.kind is :forbidden
    cutter.send(counting)
    expect cutter.send(Server.results.of_revision(id)).sizes[0].wearers == 1
  })
}

test "a fitting isn't set aside if its wearer has corrected or withdrawn it meanwhile" {
  play(() => {
    cutter = signed_in("admin")
    trial = open_trial(cutter)
    (ann, id) = (wearer_on(trial, "ann"), trial.revision_id)
    _ = ann.send(first_save(id, report("S")))
    late =
      Server.review.set_aside(id, Seen.of(cutter.send(Server.review.list(id))[0]), "Wrong size")
    _ = ann.send(Server.fittings.save(id, Edit.of(some(report("S")), some(report("M")))))
    expect cutter.send(late) fails e and e.code == "changed_elsewhere"
    ann.send(Server.fittings.withdraw(id, Seen.of(report("M"))))
    expect cutter.send(late) fails e and e.message == "Its wearer has withdrawn that fitting."
  })
}

test "only a cutter counts a fitting anyway, even once it's closed, and only if it's off the chart" {
  play(() => {
    cutter = signed_in("admin")
    trial = helpers.charted_trial(cutter)
    (ann, id) = (wearer_on(trial, "ann"), trial.revision_id)
    _ = ann.send(first_save(id, measured_report("M", 108, 90)))
    wear(trial, "bo", measured_report("M", 100, 86))
    helpers.set_open(cutter, id, false)
    expect cutter.send(Server.review.count_anyway(id, seen_fitting(cutter, id, "bo"))) fails e
      and e.message == "That fitting isn't off the chart."

    counting = Server.review.count_anyway(id, seen_fitting(cutter, id, "ann"))
    expect ann.send(counting) fails e and e.kind is :forbidden
    cutter.send(counting)
    kill()
    start([])
    expect cutter.send(Server.results.of_revision(id)).sizes[1].wearers == 2

    taking_back = Server.review.go_by_chart(id, seen_fitting(cutter, id, "ann"))
    expect ann.send(taking_back) fails e and e.kind is :forbidden
    cutter.send(taking_back)
    expect cutter.send(Server.results.of_revision(id)).sizes[1].wearers == 1
  })
}

test "measurements that are corrected as the cutter chooses aren't counted anyway" {
  first = each(0, 1)
  play(() => {
    cutter = signed_in("admin")
    trial = helpers.charted_trial(cutter)
    (ann, id, sent) = (wearer_on(trial, "ann"), trial.revision_id, measured_report("M", 105, 90))
    _ = ann.send(first_save(id, sent))
    choosing = cutter.new_call(Server.review.count_anyway(id, seen_fitting(cutter, id, "ann")))
    correcting = Server.fittings.save(id, Edit.of(some(sent), some(measured_report("M", 112, 90))))
    both = [copy choosing, ann.new_call(correcting)]
    _ = tasks.map_index(2, i => both[(first + i) % 2].send())
    expect seen_fitting(cutter, id, "ann").value.inclusion == :wrong_size
    expect choosing.send().contains("changed_elsewhere")
  })
}
