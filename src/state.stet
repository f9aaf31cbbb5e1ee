// What the server saves, and the rules that it follows. Rows are held in memory, and each change is
// synced to a log on disk before the reply is sent.
import server/members
import server/saved_state
import server/store
import ../share/jacket { Sheet, Status, TrialDetails }
import ./roles { Role }

// A form shows the message that follows each `where`.
pub type UserName = Text
  where not it.is_blank() and it.char_count() <= 100, "Enter a name of up to 100 characters."

// One jacket design, through all of its revisions. Firefighters join it by its code.
pub data Trial { details: TrialDetails, code: Text }

pub data TrialIndexes { code: store.Index<Text> }

pub TrialIndexes is store.Indexes<Text, Trial> {
  fn add_keys(edit self, _id: Text, trial: Trial) { @code.add_unique(trial.code) }
}

// One cut of the jacket. A trial's revisions are numbered from 1.
pub data Revision { trial_id: Text, number: Int, sheet: Sheet, status: Status = :draft }

pub data RevisionIndexes { trial: store.Index<Text> }

pub RevisionIndexes is store.Indexes<Text, Revision> {
  fn add_keys(edit self, _id: Text, revision: Revision) { @trial.add(revision.trial_id) }
}

pub data WearerIndexes { wearer: store.Index<Text> }

pub WearerIndexes is store.Indexes<(Text, Text), Moment> {
  fn add_keys(edit self, key: (Text, Text), _joined_at: Moment) { @wearer.add(key.1) }
}

pub type State {
  // By user id. Show these to others, and not email addresses.
  pub names: store.Table<Text, UserName> = store.Table(),
  pub trials: store.Table<Text, Trial, store.InMemory, TrialIndexes> = store.Table(),
  pub revisions: store.Table<Text, Revision, store.InMemory, RevisionIndexes> = store.Table(),

  // When each firefighter joined a trial, by the trial's id and theirs.
  pub wearers: store.Table<(Text, Text), Moment, store.InMemory, WearerIndexes> = store.Table(),
}

pub State is store.Tables

pub const database = saved_state.Database<State>.new()

// Users sign in with an email address that they've shown is theirs. Their session is in a cookie.
pub const store_options: saved_state.Options = saved_state.Options {
  members: members.Options {
    token_transport: :cookie,
    names: :confirmed_emails,
    // So that an admin who leaves can be removed by another. Any admin can then demote or disable
    // the rest, so say that in your README.
    top_role: Role.admin.rank(),
  },
}

pub State is saved_state.Stored {
  keeps_members = true
  keeps_jobs = true
  staff_role = Role.cutter.rank()  // The lowest rank for an export that takes `Staff`.

  // This runs after every change, whichever mutation, job or sign-up made it. If a rule is broken,
  // nothing is saved.
  fn rules(before: State, after: State, edit tx: saved_state.Tx) {
    // A new table won't compile until it's listed here. Give it a rule, or write `name: _`.
    State { names, trials, revisions, wearers } = after
    is_cutter = tx.role >= Role.cutter.rank()

    only_own_name = names.all_changes(before.names, (member_id, _, _) => member_id == tx.user_id)
    tx.guard_rule("only a cutter can set someone else's name", only_own_name or is_cutter)

    same_trials = trials.all_changes(before.trials, (_, _, _) => false)
      and revisions.all_changes(before.revisions, (_, _, _) => false)
    kept_trials =
      tx.keeps_rule("only a cutter changes a trial or a revision", is_cutter or same_trials)
    proved require kept_trials

    only_oneself = wearers.all_changes(before.wearers, (key, _, joined_at) => {
      key.1 == tx.user_id or (is_cutter and joined_at is none)
    })

    kept_wearers = tx.keeps_rule("nobody is put on a trial by someone else", only_oneself)
    proved require kept_wearers
  }
}
