// The trials, as a pattern cutter sees them.
import calls { Edit, Seen }
import server/backend { Staff, Tx, User }
import ../share/codes
import ../share/jacket { TrialDetails }
import ./access
import ./account
import ./revisions { ShownRevision }
import ./state { State, Trial }

pub data ShownTrial {
  key id: Text,
  details: TrialDetails,
  code: Text,
  wearers: List<Text>,
  revisions: List<ShownRevision>,
}

fn shown(db: State, user: User, id: Str, trial: Trial) -> ShownTrial {
  ShownTrial {
    id,
    details: trial.details,
    code: codes.with_hyphens(trial.code),
    wearers: db.wearers.all().under(id).keys().map(key => account.name_of(db, key.1)).sorted(),
    revisions: access.revisions_of(db, user, id).map(((key, saved)) => ShownRevision(key, saved)),
  }
}

export query list(user: User, db: State) -> List<ShownTrial> {
  access.trials_run_by(db, user).map(((id, trial)) => shown(db, user, id, trial))
}

export query one(cutter: Staff, db: State, id: Text) -> ShownTrial {
  shown(db, User.of_staff(cutter), id, access.trial(db, cutter, id))
}

// Returns the trial's id. It starts with a draft of its first revision.
export mutation create(_: Staff, edit db: State, edit tx: Tx, details: TrialDetails) -> Text {
  id = tx.new_id()
  db.trials.insert(id, Trial { details, code: codes.from_id(tx.new_id()) })
  _ = revisions.add_draft(edit db, edit tx, id, 1, jacket.usual_sheet())
  id
}

export mutation update(
  cutter: Staff,
  edit db: State,
  id: Text,
  change: Edit<TrialDetails>,
) -> TrialDetails {
  var trial = access.trial(db, cutter, id)
  trial.details = change.over(trial.details)
  db.trials.put(id, trial)
  trial.details
}

pub data ShownCode { key id: Text, code: Text }

// For when a code has reached the wrong people. One that has just replaced it may be on new tags.
export mutation replace_code(cutter: Staff, edit db: State, edit tx: Tx, seen: Seen<ShownCode>) {
  id = seen.value.id
  trial = access.trial(db, cutter, id)
  seen.check_unchanged(ShownCode { id, code: codes.with_hyphens(trial.code) })
  db.trials.put(id, Trial { ..trial, code: codes.from_id(tx.new_id()) })
}

export mutation delete(cutter: Staff, edit db: State, seen: Seen<ShownTrial>) {
  trial = one(cutter, db, seen.value.id)
  if trial.revisions.any(revision => revision.status != :draft) {
    fail calls.invalid("This trial has been opened to firefighters, so it can't be deleted.")
  }

  seen.check_unchanged(trial)
  for revision in trial.revisions { revisions.remove_draft(edit db, revision.id) }
  _ = db.wearers.remove_range(:under(trial.id))
  db.trials.remove(trial.id)
}
