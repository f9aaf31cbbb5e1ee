// How a firefighter saves a fitting, corrects it or withdraws it.
import calls { Edit, Seen }
import server/backend { Tx, User }
import server/private_rows { Private }
import ../share/fit { Report }
import ./access
import ./state { Fitting, Revision, State }

// The edit begins from none for a first fitting, so one device can't overwrite another's unseen.
export mutation save(
  user: User,
  edit db: State,
  edit tx: Tx,
  revision_id: Text,
  change: Edit<Report?>,
) -> Report? {
  // A complete report on an open revision of the wearer's trial is accepted, and saved as sent.
  claim if (old db).revisions.row(revision_id) is some(worn)
      and worn.status == :open
      and (old db).wearers.has((worn.trial_id, tx.user_id))
      and change.over(access.own_fitting(old db, user, revision_id)?.report) returns some(sent)
      and sent.follows(worn.sheet) {
    succeeds and result == sent
  }

  claim if succeeds {
    result is some(sent) and db.fitting(revision_id, tx.user_id)?.report == sent
  }

  claim db.fittings.differs_only_at((old db).fittings, (revision_id, tx.user_id))

  revision = access.revision_to_wear(db, tx.user_id, revision_id)
  check_open(revision)
  earlier = access.own_fitting(db, user, revision_id)?.report
  report = change.over(earlier) else fail calls.invalid("Choose a size and rate each area.")

  if not report.is_measured_for(revision.sheet.chart) {
    fail calls.invalid(
      "The cutter has changed this revision's size chart. Check your measurements."
    )
  }

  if not report.follows(revision.sheet) {
    fail calls.invalid("The cutter has changed this revision's sizes or areas. Check your answers.")
  }

  // A cutter's choice to count it anyway was about that size and those measurements.
  if earlier?.size != report.size or earlier?.measurements != report.measurements {
    db.counted_anyway.remove((revision_id, tx.user_id))
  }

  fitting = Fitting { report, saved_at: tx.now }
  db.fittings.put((revision_id, tx.user_id), Private(tx.user_id, fitting))
  report
}

export mutation withdraw(
  user: User,
  edit db: State,
  edit tx: Tx,
  revision_id: Text,
  seen: Seen<Report>,
) {
  claim if succeeds and user.id == tx.user_id { access.own_fitting(db, user, revision_id) is none }
  claim db.fittings.differs_only_at((old db).fittings, (revision_id, tx.user_id))

  check_open(access.revision_to_wear(db, tx.user_id, revision_id))
  saved = access.own_fitting(db, user, revision_id) else return
  seen.check_unchanged(saved.report)
  db.fittings.remove((revision_id, tx.user_id))
  db.counted_anyway.remove((revision_id, tx.user_id))
}

fn check_open(revision: Revision) {
  if revision.status != :open {
    fail calls.invalid("Revision {revision.number} has been closed, so its fittings can't change.")
  }
}
