// The fittings behind a revision's results, which a cutter reads and may set aside or count anyway.
import calls { Seen }
import server/backend { Staff, Tx }
import ../share/fit { Reason, Report }
import ../share/inclusion { Inclusion }
import ./access
import ./account
import ./state { State }

pub data ListedFitting {
  key wearer_id: Text,
  wearer: Text,
  report: Report,
  saved_at: Moment,
  set_aside: Reason?,
  is_counted_anyway: Bool,  // This can be true of one that's set aside, which still stays out.
  inclusion: Inclusion,
}

export query list(cutter: Staff, db: State, revision_id: Text) -> List<ListedFitting> {
  revision = db.revisions.get(revision_id) else return []
  access.fittings_of(db, cutter, revision_id).map(((wearer_id, fitting)) => ListedFitting {
    wearer_id,
    wearer: account.name_of(db, wearer_id),
    report: fitting.report,
    saved_at: fitting.saved_at,
    set_aside: db.set_aside.get((revision_id, wearer_id)),
    is_counted_anyway: db.counted_anyway.has((revision_id, wearer_id)),
    inclusion: db.inclusion((revision_id, wearer_id), fitting.report, revision.sheet),
  })
}

// Leaves a fitting out of the results, as when its wearer was handed the wrong size.
export mutation set_aside(
  cutter: Staff,
  edit db: State,
  revision_id: Text,
  seen: Seen<ListedFitting>,
  reason: Reason,
) {
  check_seen(cutter, db, revision_id, seen)
  db.set_aside.put((revision_id, seen.value.wearer_id), reason)
}

export mutation count_again(
  cutter: Staff,
  edit db: State,
  revision_id: Text,
  seen: Seen<ListedFitting>,
) {
  check_seen(cutter, db, revision_id, seen)
  db.set_aside.remove((revision_id, seen.value.wearer_id))
}

// Counts a fitting whose size doesn't suit its wearer.
export mutation count_anyway(
  cutter: Staff,
  edit db: State,
  edit tx: Tx,
  revision_id: Text,
  seen: Seen<ListedFitting>,
) {
  // The choice is only made for the size and the measurements that the cutter was shown.
  claim if succeeds {
    db.counted_anyway.has((revision_id, seen.value.wearer_id))
      and db.fitting(revision_id, seen.value.wearer_id)?.report == seen.value.report
  }

  claim db.counted_anyway.differs_only_at(
    (old db).counted_anyway,
    (revision_id, seen.value.wearer_id),
  )

  check_seen(cutter, db, revision_id, seen)
  if not inclusion.is_off_chart(seen.value.report, access.revision(db, cutter, revision_id).sheet) {
    fail calls.invalid("That fitting isn't off the chart.")
  }

  db.counted_anyway.put((revision_id, seen.value.wearer_id), tx.now)
}

// Takes back `count_anyway`.
export mutation go_by_chart(
  cutter: Staff,
  edit db: State,
  revision_id: Text,
  seen: Seen<ListedFitting>,
) {
  check_seen(cutter, db, revision_id, seen)
  db.counted_anyway.remove((revision_id, seen.value.wearer_id))
}

fn check_seen(cutter: Staff, db: State, revision_id: Str, seen: Seen<ListedFitting>) {
  listed = list(cutter, db, revision_id)
  current = listed.first_where(it => it.wearer_id == seen.value.wearer_id)
    else fail calls.not_found("Its wearer has withdrawn that fitting.")
  seen.check_unchanged(current)
}
