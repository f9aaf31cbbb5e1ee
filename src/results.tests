import calls { Edit, Seen }
import tasks
import server/scenarios { TestClient, kill, start }
import ../share/size_chart { Length, body }
import ../share/verdict { Finding }
import ./account { signed_in }
import ./fittings
import ./helpers { first_save, open_trial, report, wearer_on, worn_trial }
import ./main { play }
import ./people { invited }
import ./review
import ./wearing

with scenarios

test "each area is counted by size and judged" {
  play(() => {
    cutter = signed_in("admin")
    shown = cutter.send(Server.results.of_revision(worn_trial(cutter).revision_id))
    expect shown.sizes.map(size => size.wearers) == [3, 4, 3, 2]
    expect shown.areas[0].tallies.map(it => (it.tight, it.right, it.loose))
      == [(3, 0, 0), (2, 1, 1), (2, 1, 0), (0, 2, 0)]
    expect shown.areas.map(area => area.verdict) == [
      :flawed([Finding { complaint: :tight, spread: :every_size, movements: [:reaching] }]),
      :flawed([Finding { complaint: :loose, spread: :small_end, movements: [:standing] }]),
      :flawed([
        Finding { complaint: :tight, spread: :one_size, movements: [:standing, :crawling] },
      ]),
    ]
  })
}

test "wearers who report at once all count, and only for the revision that they wore" {
  play(() => {
    cutter = signed_in("admin")
    trial = open_trial(cutter)
    second = helpers.open_next_revision(cutter, trial)
    crew = ["ann", "bo", "cy"].map(name => wearer_on(trial, name))

    // Each of them sends theirs twice.
    _ = tasks.map_index(6, i => crew[i % 3].post_call(first_save(trial.revision_id, report("M"))))
    expect cutter.send(Server.results.of_revision(trial.revision_id)).sizes.map(it => it.wearers)
      == [0, 3, 0, 0]
    expect cutter.send(Server.results.of_revision(second)).sizes.all(it => it.wearers == 0)
    expect crew[0].send(Server.results.of_revision(trial.revision_id)) fails e
      and e.kind is :forbidden
  })
}

test "the fittings of someone who is disabled or made a cutter still count" {
  play(() => {
    admin = signed_in("admin")
    trial = open_trial(admin)
    id = trial.revision_id
    (ann, ann_id) = invited("ann")
    (bo, bo_id) = invited("bo")
    for wearer in [ann, bo] {
      wearer.send(Server.wearing.join(trial.code))
      _ = wearer.send(first_save(id, report("M")))
    }

    admin.send(Server.people.set_disabled(ann_id, true))
    admin.send(Server.people.set_role(bo_id, :cutter))
    expect admin.send(Server.results.of_revision(id)).sizes.map(it => it.wearers) == [0, 2, 0, 0]

    // Bo is still on the trial.
    correcting = Server.fittings.save(id, Edit.of(some(report("M")), some(report("L"))))
    _ = signed_in("bo").send(correcting)
    expect admin.send(Server.results.of_revision(id)).sizes.map(it => it.wearers) == [0, 1, 1, 0]
  })
}

// ## The server against a plain model

type Index = Int where 0 <= it <= 1

table Shoulders | letters: Str | counts_as: Str {
  binding       | "LTR"        | "tight"
  easy          | "RRR"        | "right"
  hanging       | "RRL"        | "loose"
}

type Action =
  | save(size: Index, Shoulders)
  | withdraw
  | set_aside
  | count_again
  | close_or_open
  | crash

data Step { revision: Index, wearer: Index, action: Action }
type Steps = List<Step> where it.size <= 16

// What the model knows of one wearer on one revision.
data Slot { answer: (Index, Shoulders)? = none, is_set_aside: Bool = false }

const size_names: List<Text> = ["S", "M"]

fn Slot.report(self) -> Report? {
  @answer.map(((size, shoulders)) => report(size_names[size], shoulders.letters))
}

fn expect_counts(cutter: TestClient, id: Str, slots: [Slot]) {
  counted = slots.filter(slot => not slot.is_set_aside).filter_map(slot => slot.answer)
  shown = cutter.send(Server.results.of_revision(id))
  for size in 0..2 {
    fits = counted.filter(it => it.0 == size).map(it => Text(it.1.counts_as))
    found = shown.areas[0].tallies[size]
    expect shown.sizes[size].wearers == fits.size
    expect [found.tight, found.right, found.loose]
      == ["tight", "right", "loose"].map(word => fits.count(fit => fit == word))
  }
}

test "the results and each wearer's own view agree with a plain model" (steps: Steps) {
  set_time_limit(3m)
  play(() => {
    cutter = signed_in("admin")
    trial = open_trial(cutter)
    ids = [copy trial.revision_id, helpers.open_next_revision(cutter, trial)]
    names = ["ann", "bo"]
    crew = names.map(name => wearer_on(trial, name))
    var model = [[Slot {}, Slot {}], [Slot {}, Slot {}]], is_open = [true, true]
    for Step { revision, wearer, action } in steps {
      (id, client, was) = (ids[revision], crew[wearer], model[revision][wearer].report())
      edit slot = model[revision][wearer]
      listed = cutter.send(Server.review.list(id)).first_where(it => it.wearer == names[wearer])
      expect listed?.report == was
      match action {
        :save(size, shoulders) => {
          sent = report(size_names[size], shoulders.letters)
          reply = client.post_call(Server.fittings.save(id, Edit.of(was, some(sent))))
          expect (reply.status() == 200) == is_open[revision]
          if is_open[revision] { slot.answer = (size, shoulders) }
        }
        :withdraw => if was is some(seen) {
          reply = client.post_call(Server.fittings.withdraw(id, Seen.of(seen)))
          expect (reply.status() == 200) == is_open[revision]
          if is_open[revision] { slot.answer = none }
        }
        :set_aside => if listed is some(seen) {
          cutter.send(Server.review.set_aside(id, Seen.of(seen), "No liner"))
          slot.is_set_aside = true
        }
        :count_again => if listed is some(seen) {
          cutter.send(Server.review.count_again(id, Seen.of(seen)))
          slot.is_set_aside = false
        }
        :close_or_open => {
          is_open[revision] = not is_open[revision]
          helpers.set_open(cutter, id, is_open[revision])
        }
        :crash => {
          kill()
          start([])
        }
      }

      for i, slots in model {
        expect_counts(cutter, ids[i], slots)
        own = client.send(Server.wearing.my_jacket(ids[i])).revision
        expect own.report == slots[wearer].report()
        expect (own.set_aside is not none) == slots[wearer].is_set_aside
      }
    }
  })
}

// ## Who is counted, against a plain model

table Build | chest: Length | waist: Length | suited_by: List<Text> {
  slight    | 92            | 78            | ["S"]
  between   | 96            | 82            | ["S", "M"]
  large     | 108           | 90            | ["L"]
  stout     | 108           | 101           | []
}

data Answer { size: Index, build: Build, shoulders: Shoulders }

type ChartAction =
  | save(Answer)
  | rate_again(Shoulders)
  | withdraw
  | set_aside(Bool)
  | count_anyway(Bool)

type ChartActions = List<ChartAction> where it.size <= 16

fn Answer.report(self) -> Report {
  Report {
    size: size_names[@size],
    ratings: [fit.rating("Shoulders", @shoulders.letters)],
    measurements: body(@build.chest, @build.waist),
  }
}

fn Answer.is_suited(self) -> Bool { @build.suited_by.has(size_names[@size]) }

test "who is counted on a revision with a chart agrees with a plain model" (actions: ChartActions) {
  set_time_limit(3m)
  play(() => {
    cutter = signed_in("admin")
    trial = helpers.charted_trial(cutter)
    (ann, id) = (wearer_on(trial, "ann"), trial.revision_id)
    var answer: Answer? = none, is_set_aside = false, is_chosen = false

    // Each run begins with a choice, since few would come to one by chance.
    opening: List<ChartAction> = [
      :save(Answer { size: 1, build: :large, shoulders: :binding }),
      :count_anyway(true),
    ]
    for action in opening + actions {
      match (action, copy answer) {
        (:save(sent), was) => {
          helpers.correct(ann, id, sent.report())
          if was?.size != sent.size or was?.build != sent.build { is_chosen = false }
          answer = sent
        }
        (_, none) => continue
        (:rate_again(shoulders), some(was)) => {
          helpers.correct(ann, id, Answer { ..was, shoulders }.report())
          answer = Answer { ..was, shoulders }
        }
        (:withdraw, _) => {
          helpers.withdraw(ann, id)
          (answer, is_chosen) = (none, false)
        }
        (:set_aside(is_wanted), _) => {
          seen = helpers.seen_fitting(cutter, id, "ann")
          cutter.send(
            if is_wanted {
              Server.review.set_aside(id, seen, "No liner")
            } else {
              Server.review.count_again(id, seen)
            }
          )
          is_set_aside = is_wanted
        }
        (:count_anyway(is_wanted), some(was)) => {
          seen = helpers.seen_fitting(cutter, id, "ann")
          reply = cutter.post_call(
            if is_wanted {
              Server.review.count_anyway(id, seen)
            } else {
              Server.review.go_by_chart(id, seen)
            }
          )
          expect (reply.status() == 200) == not (is_wanted and was.is_suited())
          is_chosen = is_wanted and not was.is_suited()
        }
      }

      present = [answer].filter_map(it => it).filter(_ => not is_set_aside)
      counted = present.filter(it => it.is_suited() or is_chosen)
      left_out = present.filter(it => not counted.has(it))
      shown = cutter.send(Server.results.of_revision(id))
      expect shown.in_wrong_size == left_out.count(it => not it.build.suited_by.is_empty())
      expect shown.with_no_size == left_out.count(it => it.build.suited_by.is_empty())
      expect_counts(cutter, id, counted.map(it => Slot { answer: (it.size, it.shoulders) }))
    }
  })
}
