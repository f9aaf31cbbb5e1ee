// The trials, as a pattern cutter sees them.
import server/backend { Staff, Tx, User }
import ../share/jacket { TrialDetails }
import ./access
import ./state { State, Trial }

pub data TrialSummary { key id: Text, details: TrialDetails }

export query list(user: User, db: State) -> List<TrialSummary> {
  access.trials_run_by(db, user).map(((id, trial)) => TrialSummary { id, details: trial.details })
}

export mutation create(_: Staff, edit db: State, edit tx: Tx, details: TrialDetails) -> Text {
  id = tx.new_id()
  db.trials.insert(id, Trial { details })
  id
}
