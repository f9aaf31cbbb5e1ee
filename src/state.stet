// What the server saves, and the rules that it follows. Rows are held in memory, and each change is
// synced to a log on disk before the reply is sent.
import server/members
import server/private_rows { Private }
import server/saved_state
import server/store
import ../share/fit { Reason, Report }
import ../share/inclusion { Inclusion }
import ../share/jacket { Sheet, Status, TrialDetails }
import ./roles { Role }

// A form shows the message that follows each `where`.
pub type UserName = Text
  where not it.is_blank() and it.char_count() <= 100, "Enter a name of up to 100 characters."

// One jacket design, through all of its revisions. Firefighters join it by its code.
pub data Trial { details: TrialDetails, code: Text }

pub data TrialIndexes { code: store.Index<Text> }

pub TrialIndexes is store.Indexes<Text, Trial> {
  fn add_keys(edit self, _id: Text, trial: Trial) { @code.add_unique(trial.code) }
}

// One cut of the jacket. A trial's revisions are numbered from 1.
pub data Revision { trial_id: Text, number: Int, sheet: Sheet, status: Status = :draft }

pub data RevisionIndexes { trial: store.Index<Text> }

pub RevisionIndexes is store.Indexes<Text, Revision> {
  fn add_keys(edit self, _id: Text, revision: Revision) { @trial.add(revision.trial_id) }
}

pub data WearerIndexes { wearer: store.Index<Text> }

pub WearerIndexes is store.Indexes<(Text, Text), Moment> {
  fn add_keys(edit self, key: (Text, Text), _joined_at: Moment) { @wearer.add(key.1) }
}

pub data Fitting { report: Report, saved_at: Moment }

// What's in a saved fitting. Only claims can call this.
pub spec fn inside(stored: Private<Fitting>) -> Fitting? {
  stored.read(private_rows.read_as(stored.owner))
}

pub type State {
  // By user id. Show these to others, and not email addresses.
  pub names: store.Table<Text, UserName> = store.Table(),
  pub trials: store.Table<Text, Trial, store.InMemory, TrialIndexes> = store.Table(),
  pub revisions: store.Table<Text, Revision, store.InMemory, RevisionIndexes> = store.Table(),

  // When each firefighter joined a trial, by the trial's id and theirs.
  pub wearers: store.Table<(Text, Text), Moment, store.InMemory, WearerIndexes> = store.Table(),

  // By the revision's id and the wearer's, so nobody can have two fittings of one revision.
  pub fittings: store.Table<(Text, Text), Private<Fitting>> = store.Table(),

  // By the same key. A row outlasts a withdrawal, so that sending a fitting afresh can't undo it.
  pub set_aside: store.Table<(Text, Text), Reason> = store.Table(),

  // When a cutter chose to count a fitting that's off the chart, by the same key. A row goes when
  // its wearer changes their size or a measurement, or withdraws.
  pub counted_anyway: store.Table<(Text, Text), Moment> = store.Table(),
}

pub State is store.Tables

pub fn State.fitting_count(self, revision_id: Str) -> Int {
  // The rules and the code both call this, so only this claim would notice a mistake in it.
  claim result >= 0
  claim (result == 0)
    == every key: (Text, Text) { key.0 != revision_id or @fittings.row(key) is none }

  @fittings.count_under(revision_id)
}

// A trial's revisions and their ids, oldest first.
pub fn State.revisions_in(self, trial_id: Str) -> List<(Text, Revision)> {
  // The rules and the code both call this, so only these claims would notice a mistake in it.
  claim every (id, saved) in result { @revisions.row(id) == saved and saved.trial_id == trial_id }
  claim every id: Text {
    if @revisions.row(id) is some(saved) and saved.trial_id == trial_id { result.has((id, saved)) }
  }

  @revisions.all_with_key(it => it.trial, trial_id).to_list()
}

pub spec fn State.fitting(self, revision_id: Str, wearer_id: Str) -> Fitting? {
  inside(try @fittings.row((revision_id, wearer_id)))
}

pub fn State.inclusion(self, key: (Text, Text), report: Report, sheet: Sheet) -> Inclusion {
  inclusion.of(
    report,
    sheet,
    is_set_aside: @set_aside.has(key),
    is_chosen: @counted_anyway.has(key),
  )
}

pub const database = saved_state.Database<State>.new()

// Users sign in with an email address that they've shown is theirs. Their session is in a cookie.
pub const store_options: saved_state.Options = saved_state.Options {
  members: members.Options {
    token_transport: :cookie,
    names: :confirmed_emails,
    // So that an admin who leaves can be removed by another.
    top_role: Role.admin.rank(),
  },
}

pub State is saved_state.Stored {
  keeps_members = true
  keeps_jobs = true
  staff_role = Role.cutter.rank()  // The lowest rank for an export that takes `Staff`.

  // This runs after every change, whichever mutation, job or sign-up made it. If a rule is broken,
  // nothing is saved. Each table's rules are under a heading, and not in a function of their own,
  // since a `proved require` is only proved of each change if it stands in this one.
  fn rules(before: State, after: State, edit tx: saved_state.Tx) {
    // A new table won't compile until it's listed here. Give it a rule, or write `name: _`.
    State { names, trials, revisions, wearers, fittings, set_aside, counted_anyway } = after
    is_cutter = tx.role >= Role.cutter.rank()

    // ## Names

    only_own_name = names.all_changes(before.names, (member_id, _, _) => member_id == tx.user_id)
    tx.guard_rule("only a cutter can set someone else's name", only_own_name or is_cutter)

    // ## Trials

    // This one covers revisions too.
    same_trials = trials.all_changes(before.trials, (_, _, _) => false)
      and revisions.all_changes(before.revisions, (_, _, _) => false)
    kept_trials =
      tx.keeps_rule("only a cutter changes a trial or a revision", is_cutter or same_trials)
    proved require kept_trials

    only_unopened_go = trials.all_changes(before.trials, (id, _, new_row) => {
      new_row is not none or before.revisions_in(id).all(((_, saved)) => saved.status == :draft)
    })

    kept_opened_trial =
      tx.keeps_rule("a trial is only deleted if it has nothing but a draft", only_unopened_go)
    proved require kept_opened_trial

    // ## Revisions

    stays_in_place = revisions.all_changes(before.revisions, (_, old_row, new_row) => {
      (some(was), some(now)) = (old_row, new_row) else return true
      was.trial_id == now.trial_id and was.number == now.number
    })

    kept_in_place = tx.keeps_rule("a revision keeps its trial and its number", stays_in_place)
    proved require kept_in_place

    draft_comes_first = revisions.all_changes(before.revisions, (_, old_row, new_row) => {
      now = new_row else return true
      if old_row is some(was) {
        was.status == :draft or now.status != :draft
      } else {
        now.status == :draft
      }
    })

    kept_draft_first =
      tx.keeps_rule("a revision starts as a draft, and never becomes one again", draft_comes_first)
    proved require kept_draft_first

    has_one_draft = revisions.all_changes(before.revisions, (id, old_row, new_row) => {
      (none, some(added)) = (old_row, new_row) else return true
      after.revisions_in(added.trial_id).all(((key, other)) => key == id or other.status != :draft)
    })

    kept_one_draft = tx.keeps_rule("a trial has one draft at a time", has_one_draft)
    proved require kept_one_draft

    only_drafts_go = revisions.all_changes(before.revisions, (_, old_row, new_row) => {
      new_row is not none or old_row?.status == :draft
    })

    kept_opened = tx.keeps_rule("only a draft is deleted", only_drafts_go)
    proved require kept_opened

    // ## Wearers

    only_oneself = wearers.all_changes(before.wearers, (key, _, joined_at) => {
      key.1 == tx.user_id or (is_cutter and joined_at is none)
    })

    kept_wearers = tx.keeps_rule("nobody is put on a trial by someone else", only_oneself)
    proved require kept_wearers

    only_firefighters = wearers.all_changes(before.wearers, (_, _, joined_at) => {
      joined_at is none or not is_cutter
    })

    kept_firefighters = tx.keeps_rule("a cutter doesn't join a trial", only_firefighters)
    proved require kept_firefighters

    stays_on = wearers.all_changes(before.wearers, (key, _, joined_at) => {
      joined_at is not none or not trials.has(key.0)
    })

    kept_on = tx.keeps_rule("a wearer stays on a trial for as long as it exists", stays_on)
    proved require kept_on

    // ## Fittings

    only_own = fittings.all_changes(before.fittings, (key, _, row) => {
      key.1 == tx.user_id and (row is none or row?.owner == tx.user_id)
    })

    kept_own = tx.keeps_rule("only its wearer saves or withdraws a fitting", only_own)
    proved require kept_own

    while_open = fittings.all_changes(before.fittings, (key, _, _) => {
      before.revisions.get(key.0) is some(worn)
        and worn.status == :open
        and before.wearers.has((worn.trial_id, key.1))
    })

    kept_open =
      tx.keeps_rule("a fitting only changes on an open revision of its wearer's trial", while_open)
    proved require kept_open

    // To move a fitting, a change would have to remove one row and add another.
    is_unmoved = fittings.all_changes(before.fittings, (_, old_row, _) => old_row is not none)
      or fittings.all_changes(before.fittings, (_, _, new_row) => new_row is not none)
    kept_unmoved = tx.keeps_rule("a fitting isn't moved to another revision", is_unmoved)
    proved require kept_unmoved

    // ## Setting a fitting aside

    same_set_aside = set_aside.all_changes(before.set_aside, (_, _, _) => false)
    kept_set_aside = tx.keeps_rule(
      "only a cutter sets a fitting aside, or counts it again",
      is_cutter or same_set_aside,
    )
    proved require kept_set_aside

    // So a fitting stays set aside through a correction or a withdrawal, even if its wearer has
    // since become a cutter.
    outlasts_fitting = set_aside.all_changes(before.set_aside, (key, _, _) => {
      fittings.has(key) and fittings.get(key) == before.fittings.get(key)
    })

    kept_through_change = tx.keeps_rule(
      "only a fitting that stays as it is can be set aside or counted again",
      outlasts_fitting,
    )
    proved require kept_through_change

    // ## Counting a fitting anyway

    // A change to a fitting may end its being counted anyway, and `invariants` says when it does.
    only_by_cutter = counted_anyway.all_changes(before.counted_anyway, (key, _, counted_at) => {
      if fittings.get(key) == before.fittings.get(key) {
        is_cutter and fittings.has(key)
      } else {
        counted_at is none
      }
    })

    kept_counted_anyway =
      tx.keeps_rule("only a cutter counts a fitting anyway, or takes that back", only_by_cutter)
    proved require kept_counted_anyway
  }

  // This runs after every change too, and on all the rows when a new release starts. The results
  // find an area by its position, so a fitting that didn't follow its sheet would be miscounted.
  fn invariants(before: State, after: State, edit checks: saved_state.Checks) {
    State { fittings, revisions, counted_anyway, .. } = after

    is_complete = fittings.all_changes(before.fittings, (key, _, row) => {
      stored = row else return true
      stored.owner == key.1
        and stored.read(private_rows.read_as(stored.owner)) is some(fitting)
        and revisions.get(key.0) is some(worn)
        and fitting.report.follows(worn.sheet)
    })

    kept_complete = checks.keeps_rule("a fitting has its revision's size and areas", is_complete)
    proved require kept_complete

    stays_as_worn = revisions.all_changes(before.revisions, (id, old_row, new_row) => {
      worn = old_row else return true
      after.fitting_count(id) == 0 or (new_row is some(now) and is_same_jacket(worn, now))
    })

    kept_as_worn =
      checks.keeps_rule("a revision that has a fitting stays as it was worn", stays_as_worn)
    proved require kept_as_worn

    // This is here because `rules` can't look inside a fitting.
    ends_with_change = fittings.all_changes(before.fittings, (key, old_row, new_row) => {
      earlier = old_row else return true

      // No row is under another wearer's id, but this rule's proof has to allow for one.
      if earlier.owner != key.1 { return true }
      has_same_size_and_body = new_row is some(later)
        and earlier.read(private_rows.read_as(earlier.owner)) is some(was)
        and later.read(private_rows.read_as(later.owner)) is some(now)
        and was.report.size == now.report.size
        and was.report.measurements == now.report.measurements
      counted_anyway.has(key) == (before.counted_anyway.has(key) and has_same_size_and_body)
    })

    kept_ending = checks.keeps_rule(
      "a fitting is counted anyway just until its size or measurements change",
      ends_with_change,
    )
    proved require kept_ending

    // The last line is proved of a start too, on whatever rows are stored. That proof needs the
    // first invariant, and loses track of it unless it's restated here.
    prove if checks.have_passed() { is_complete }
    proved require if before.is_valid() and checks.have_passed() { after.is_valid() }
  }
}

// Every saved fitting is under its own wearer's id, and follows its revision's sheet.
spec fn State.is_valid(self) -> Bool {
  every key: (Text, Text) {
    if @fittings.row(key) is some(stored) {
      stored.owner == key.1
        and inside(stored) is some(fitting)
        and @revisions.row(key.0) is some(worn)
        and fitting.report.follows(worn.sheet)
    }
  }
}

pub proof fn new_state_is_valid() { claim State {}.is_valid() }

fn is_same_jacket(a: Revision, b: Revision) -> Bool {
  a.trial_id == b.trial_id
    and a.number == b.number
    and a.sheet.sizes == b.sheet.sizes
    and a.sheet.areas == b.sheet.areas
    and a.sheet.chart == b.sheet.chart
}
