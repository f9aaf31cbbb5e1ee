// Proves that nothing a firefighter is sent depends on anyone else's fittings. Each function makes
// the same call on two States that differ only in those, and compares the replies or the refusals.
// Nothing calls this code. If you add an export that takes a `User` and the State, add it here.
import calls { Edit, Seen }
import server/backend { Tx, User }
import ../share/fit { Report }
import ./access
import ./account
import ./fittings
import ./roles { Role }
import ./state { State }
import ./trials
import ./wearing

// Other wearers may have any fittings or none in each, and any of those may be set aside. Any
// fitting may be counted anyway, even the user's own, since they aren't shown that choice.
spec fn differ_only_in_others_fittings(here: State, there: State, user: User) -> Bool {
  identical(there, State {
    ..here,
    fittings: there.fittings,
    set_aside: there.set_aside,
    counted_anyway: there.counted_anyway,
  })
    and every revision_id: Text {
      key = (revision_id, user.id)
      identical(here.fittings.row(key), there.fittings.row(key))
        and identical(here.set_aside.row(key), there.set_aside.row(key))
    }
}

type Outcome<T, E> = replied(T) | refused(E)

fn outcome<T, E>(call: fn() -> T fails E) -> Outcome<T, E> {
  :replied(call() catch refusal { return :refused(refusal) })
}

pub fn my_jacket_is_the_same(user: User, here: State, there: State, id: Text) -> ProofOnly<Bool>
    fails nothing {
  proved require differ_only_in_others_fittings(here, there, user)
  claim result

  first = outcome(() => wearing.my_jacket(user, here, id))
  second = outcome(() => wearing.my_jacket(user, there, id))
  proof_only(identical(first, second))
}

pub fn my_trials_are_the_same(user: User, here: State, there: State) -> ProofOnly<Bool>
    fails nothing {
  proved require differ_only_in_others_fittings(here, there, user)
  claim result

  first = outcome(() => wearing.my_trials(user, here))
  second = outcome(() => wearing.my_trials(user, there))

  // Each read that the query makes finds the same rows.
  prove identical(access.trials_joined_by(here, user), access.trials_joined_by(there, user))
  prove every id: Text { identical(here.revisions_in(id), there.revisions_in(id)) }
  prove every id: Text {
    identical(access.revisions_of(here, user, id), access.revisions_of(there, user, id))
  }

  prove every id: Text {
    identical(access.own_fitting(here, user, id), access.own_fitting(there, user, id))
  }

  proof_only(identical(first, second))
}

pub fn other_queries_are_the_same(user: User, here: State, there: State) -> ProofOnly<Bool>
    fails nothing {
  proved require differ_only_in_others_fittings(here, there, user), user.role < Role.cutter.rank()
  claim result

  first = outcome(() => (account.my_name(user, here), trials.list(user, here)))
  second = outcome(() => (account.my_name(user, there), trials.list(user, there)))
  proof_only(identical(first, second))
}

pub fn being_on_a_trial_is_the_same(
  user: User,
  here: State,
  there: State,
  code: Text,
) -> ProofOnly<Bool> fails nothing {
  proved require differ_only_in_others_fittings(here, there, user)
  claim result

  first =
    outcome(() => (wearing.is_on_any_trial(user, here), wearing.is_on_trial(user, here, code)))
  second =
    outcome(() => (wearing.is_on_any_trial(user, there), wearing.is_on_trial(user, there, code)))
  proof_only(identical(first, second))
}

pub type Write = save(Text, Edit<Report?>) | withdraw(Text, Seen<Report>) | join(code: Text)

fn carry_out(user: User, edit db: State, edit tx: Tx, write: Write) -> Report? {
  match write {
    :save(id, change) => return fittings.save(user, edit db, edit tx, id, change)
    :withdraw(id, seen) => fittings.withdraw(user, edit db, edit tx, id, seen)
    :join(code) => wearing.join(user, edit db, edit tx, code)
  }

  none
}

// The States still differ only in that way afterward, so no series of calls can tell them apart.
pub fn writes_end_the_same(
  user: User,
  edit here: State,
  edit there: State,
  edit tx: Tx,
  write: Write,
) -> ProofOnly<Bool> fails nothing {
  proved require differ_only_in_others_fittings(here, there, user), tx.user_id == user.id
  claim result

  first = outcome(() => carry_out(user, edit here, edit tx, write))
  second = outcome(() => carry_out(user, edit there, edit tx, write))
  proof_only(identical(first, second) and differ_only_in_others_fittings(here, there, user))
}
