// How a firefighter saves a fitting, corrects it or withdraws it.
import calls { Edit, Seen }
import server/backend { Tx, User }
import server/private_rows { Private }
import ../share/fit { Report }
import ./access
import ./state { Fitting, Revision, State }

// The edit begins from none for a first fitting, so one device can't overwrite another's unseen.
export mutation save(
  user: User,
  edit db: State,
  edit tx: Tx,
  revision_id: Text,
  change: Edit<Report?>,
) -> Report? {
  revision = access.revision_to_wear(db, tx.user_id, revision_id)
  check_open(revision)
  report = change.over(access.own_fitting(db, user, revision_id)?.report)
    else fail calls.invalid("Choose a size and rate each area.")

  if not report.follows(revision.sheet) {
    fail calls.invalid("The cutter has changed this revision's sizes or areas. Check your answers.")
  }

  fitting = Fitting { report, saved_at: tx.now }
  db.fittings.put((revision_id, tx.user_id), Private(tx.user_id, fitting))
  report
}

export mutation withdraw(
  user: User,
  edit db: State,
  edit tx: Tx,
  revision_id: Text,
  seen: Seen<Report>,
) {
  check_open(access.revision_to_wear(db, tx.user_id, revision_id))
  saved = access.own_fitting(db, user, revision_id) else return
  seen.check_unchanged(saved.report)
  db.fittings.remove((revision_id, tx.user_id))
}

fn check_open(revision: Revision) {
  if revision.status != :open {
    fail calls.invalid("Revision {revision.number} has been closed, so its fittings can't change.")
  }
}
