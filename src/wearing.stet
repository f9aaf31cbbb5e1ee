// What a firefighter sees and does.
import server/backend { Tx, User }
import ../share/jacket { Area, SizeName, TrialDetails }
import ./access
import ./state { Revision, State }

// This leaves out what the cutter changed, since knowing that could sway a rating.
pub data MyRevision {
  key id: Text,
  number: Int,
  sizes: List<SizeName>,
  areas: List<Area>,
  is_open: Bool,
}

pub data MyTrial { key id: Text, details: TrialDetails, revisions: List<MyRevision> }

fn shown(id: Str, revision: Revision) -> MyRevision {
  MyRevision {
    id,
    number: revision.number,
    sizes: revision.sheet.sizes,
    areas: revision.sheet.areas,
    is_open: revision.status == :open,
  }
}

export query my_trials(user: User, db: State) -> List<MyTrial> {
  access.trials_joined_by(db, user).map(((trial_id, trial)) => MyTrial {
    id: trial_id,
    details: trial.details,
    revisions: access.revisions_of(db, user, trial_id).map(((id, revision)) => shown(id, revision)),
  })
}

// Joining a second time changes nothing.
export mutation join(user: User, edit db: State, edit tx: Tx, code: Text) {
  key = (access.trial_to_join(db, user, code), Text(tx.user_id))
  if not db.wearers.has(key) { db.wearers.insert(key, tx.now) }
}
