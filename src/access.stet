// Who may see what. Queries and mutations get their rows from these functions, and don't test the
// user themselves. `Staff` is a caller who is a pattern cutter or an admin.
import calls
import server/backend { Staff, User }
import server/private_rows { Private }
import ../share/codes
import ./roles { Role }
import ./state { Fitting, Revision, State, Trial }

fn is_cutter(user: User) -> Bool { user.role >= Role.cutter.rank() }

// The trials that this user runs, newest first. That's all of them for a cutter, and otherwise
// none.
pub fn trials_run_by(db: State, user: User) -> List<(Text, Trial)> {
  claim user.role >= Role.cutter.rank() or result.is_empty()

  if not is_cutter(user) { return [] }
  db.trials.all().reversed().to_list()
}

// The trials that this user has joined, newest first.
pub fn trials_joined_by(db: State, user: User) -> List<(Text, Trial)> {
  claim every (id, saved) in result { db.wearers.has((id, user.id)) and db.trials.row(id) == saved }

  keys = db.wearers.all_with_key(it => it.wearer, user.id).reversed().keys()
  prove every key in keys { key.1 == user.id and db.wearers.has(key) }  // This shortens the proof.
  keys.filter_map(((id, _)) => db.trials.get(id).map(saved => (Text(id), saved)))
}

// Returns the id of the trial that has this code. A code works for whoever has it.
pub fn trial_with_code(db: State, typed_code: Str) -> Text? {
  claim if result is some(id) { db.trials.row(id)?.code == codes.from_typed(typed_code) }

  (id, _) = try db.trials.find(it => it.code, codes.from_typed(typed_code))
  id
}

pub fn is_on_trial(db: State, wearer_id: Str, trial_id: Str) -> Bool {
  db.wearers.has((trial_id, wearer_id))
}

// A wearer who is made a cutter stays on their trials, but joins no others.
pub fn check_may_join(role: Int) {
  claim succeeds == (role < Role.cutter.rank())

  if role >= Role.cutter.rank() {
    fail calls.forbidden("You're signed in as a pattern cutter, and only firefighters join trials.")
  }
}

pub fn trial(db: State, _cutter: Staff, id: Str) -> Trial {
  db.trials.get(id) else fail calls.not_found("There's no such trial. It may have been deleted.")
}

pub fn revision(db: State, _cutter: Staff, id: Str) -> Revision {
  db.revisions.get(id)
    else fail calls.not_found("There's no such revision. It may have been deleted.")
}

// A trial's revisions and their ids, oldest first. Only a cutter gets the drafts.
pub fn revisions_of(db: State, user: User, trial_id: Str) -> List<(Text, Revision)> {
  claim every (id, saved) in result {
    db.revisions.row(id) == saved
      and saved.trial_id == trial_id
      and (saved.status != :draft or user.role >= Role.cutter.rank())
  }

  db.revisions_in(trial_id).filter(((_, saved)) => is_cutter(user) or saved.status != :draft)
}

// To someone who isn't on its trial, a revision doesn't seem to exist. Nor does a draft.
pub fn revision_to_wear(db: State, wearer_id: Str, id: Str) -> Revision {
  claim succeeds
    == (db.revisions.row(id) is some(saved)
      and saved.status != :draft
      and db.wearers.has((saved.trial_id, wearer_id)))
  claim if succeeds { db.revisions.row(id) == result }

  if db.revisions.get(id) is some(saved)
      and saved.status != :draft
      and db.wearers.has((saved.trial_id, wearer_id)) {
    return saved
  }

  fail calls.not_found("That jacket isn't in any trial that you've joined.")
}

pub fn own_fitting(db: State, user: User, revision_id: Str) -> Fitting? {
  // `State.invariants` shows that a row under the user's id is always their own.
  claim if db.fittings.row((revision_id, user.id)) is some(row) {
    row.owner != user.id or (result is not none and result == state.inside(row))
  } else {
    result is none
  }

  stored = try db.fittings.get((revision_id, user.id))
  read_fitting(user, stored)
}

// All of a revision's fittings, each with its wearer's id.
pub fn fittings_of(db: State, cutter: Staff, revision_id: Str) -> List<(Text, Fitting)> {
  claim every (wearer_id, fitting) in result { db.fitting(revision_id, wearer_id) == fitting }
  claim result.all_distinct(((wearer_id, _)) => wearer_id)
  claim every wearer_id: Text {
    if db.fittings.has((revision_id, wearer_id)) { result.any(((id, _)) => id == wearer_id) }
  }

  rows = db.fittings.all().under(revision_id).to_list()
  prove every (key, _) in rows { key.0 == revision_id }
  rows.map(((key, row)) => {
    (key.1, read_fitting(User.of_staff(cutter), row) else panic("a cutter can read any fitting"))
  })
}

// This is the only way that a query or a mutation can look inside a saved fitting.
pub fn read_fitting(user: User, stored: Private<Fitting>) -> Fitting? {
  claim (result is not none) == (stored.owner == user.id or user.role >= Role.cutter.rank())
  claim if result is not none { result == state.inside(stored) }

  stored.read(private_rows.read_as(if is_cutter(user) { stored.owner } else { user.id }))
}
