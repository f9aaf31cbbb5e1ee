// How a firefighter joins a trial, and what they see of it.
import calls
import server/backend { Tx, User }
import ../share/codes
import ../share/fit { Reason, Report }
import ../share/jacket { Area, SizeName, TrialDetails }
import ../share/size_chart { SizeChart }
import ./access
import ./state { Revision, State }

// This leaves out what the cutter changed, since knowing that could sway a rating.
pub data MyRevision {
  key id: Text,
  number: Int,
  sizes: List<SizeName>,
  areas: List<Area>,
  chart: SizeChart?,
  is_open: Bool,
  report: Report?,
  set_aside: Reason?,
}

pub data MyTrial { key id: Text, details: TrialDetails, revisions: List<MyRevision> }

pub data MyJacket { trial: TrialDetails, revision: MyRevision }

fn shown(db: State, user: User, id: Str, revision: Revision) -> MyRevision {
  MyRevision {
    id,
    number: revision.number,
    sizes: revision.sheet.sizes,
    areas: revision.sheet.areas,
    chart: revision.sheet.chart,
    is_open: revision.status == :open,
    report: access.own_fitting(db, user, id)?.report,
    set_aside: db.set_aside.get((id, user.id)),
  }
}

export query my_trials(user: User, db: State) -> List<MyTrial> {
  access.trials_joined_by(db, user).map(((trial_id, trial)) => MyTrial {
    id: trial_id,
    details: trial.details,
    revisions: access.revisions_of(db, user, trial_id)
      .map(((id, revision)) => shown(db, user, id, revision)),
  })
}

export query is_on_any_trial(user: User, db: State) -> Bool {
  not access.trials_joined_by(db, user).is_empty()
}

export query is_on_trial(user: User, db: State, code: Text) -> Bool {
  access.trial_with_code(db, code) is some(id) and access.is_on_trial(db, user.id, id)
}

export query my_jacket(user: User, db: State, revision_id: Text) -> MyJacket {
  revision = access.revision_to_wear(db, user.id, revision_id)
  trial = db.trials.get(revision.trial_id) else fail calls.not_found()
  MyJacket { trial: trial.details, revision: shown(db, user, revision_id, revision) }
}

export mutation join(_: User, edit db: State, edit tx: Tx, code: Text) {
  // Whatever their role, someone who is on a trial isn't refused its code, and nothing changes.
  claim if (old db).trials.find(it => it.code, codes.from_typed(code)) is some((id, _))
      and (old db).wearers.has((id, tx.user_id)) {
    succeeds and identical(db, old db)
  }

  found = access.trial_with_code(db, code)
  if found is some(id) and access.is_on_trial(db, tx.user_id, id) { return }
  access.check_may_join(tx.role)
  trial_id = found else fail calls.invalid(
    "No trial has that code. Check it, or ask for a new one.",
    field: "code",
  )
  db.wearers.insert((trial_id, tx.user_id), tx.now)
}
